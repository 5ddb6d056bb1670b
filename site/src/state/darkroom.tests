import json
import test_tabs { open_blank_tab }
import ../rules/fixtures { small_election }
import ../rules/invent { invent }

with test_tabs

// What a tab shows on coming back, after another has saved this.
fn screen_after(work: Work, has_seal: Bool, is_heard: Bool) -> Text {
  tab = open_blank_tab(browser: if is_heard { "awake" } else { "asleep" })
  tab.store(:local, "darkroom", json.encode(Work { election: small_election() }))
  tab.visit("/")
  before = tab.screen()
  tab.hide()
  tab.store(:local, "darkroom", json.encode(work), is_heard: is_heard)
  tab.store(:local, "sealed", json.encode(has_seal), is_heard: is_heard)
  tab.show()
  expect tab.screen() != before
  tab.screen()
}

test "a tab that slept comes back showing the same as one that didn't" {
  set_time_limit(2m)
  (work, has_seal) = each(
    (Work { election: small_election() }, true),
    (Work { election: small_election(), order: [5, 4] }, false),
    (
      Work { election: small_election(), prints: [Print { id: 1, title: "New", order: [] }] },
      false,
    ),
    (Work { election: invent(1) }, true),
  )
  expect screen_after(work, has_seal, false) == screen_after(work, has_seal, true)
}
