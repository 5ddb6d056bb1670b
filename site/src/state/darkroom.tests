import test_tabs { open_blank_tab }
import ../rules/fixtures { small_election }
import ../rules/invent { invent }
import ../views/visit { Hearing, save_elsewhere, seal_elsewhere }

with test_tabs

// What a tab shows on coming back, after another has saved this.
fn screen_after(work: Work, has_seal: Bool, hearing: Hearing) -> Text {
  tab = open_blank_tab(browser: hearing.name)
  save_elsewhere(tab, Work { election: small_election() })
  tab.visit("/")
  before = tab.screen()
  tab.hide()
  save_elsewhere(tab, work, hearing: hearing)
  seal_elsewhere(tab, has_seal, hearing: hearing)
  tab.show()
  expect tab.screen() != before
  tab.screen()
}

test "a tab that slept comes back showing the same as one that didn't" {
  set_time_limit(2m)
  (work, has_seal) = each(
    (Work { election: small_election() }, true),
    (Work { election: small_election(), order: [5, 4] }, false),
    (
      Work { election: small_election(), prints: [Print { id: 1, title: "New", order: [] }] },
      false,
    ),
    (Work { election: invent(1) }, true),
  )
  expect screen_after(work, has_seal, :slept_through) == screen_after(work, has_seal, :heard)
}
