import json
import test_tabs { css, open_blank_tab, open_tab, wait }
import ../rules/fixtures { north_and_south, small_election }
import ../rules/invent { invent }
import ../views/visit {
  Hearing, film, open_small, open_with, save_elsewhere, saved_text, seal_elsewhere,
}

with test_tabs

// Saving and Undo

test "an order can be undone and redone, and outlasts a reload" {
  tab = open_small()
  tab.click("Reverse")
  tab.click("Undo")
  expect film(tab) == "10 20 160 70 10" and tab.is_disabled("Undo")
  tab.click("Redo")
  tab.reload()
  expect film(tab) == "10 70 160 20 10"
}

test "Undo goes back just 200 steps" {
  set_time_limit(10m)
  tab = open_with(Work { election: north_and_south(1, [(0, 1, 0), (1, 2, 0)]) })
  expect film(tab) == "1 2"
  for _ in 0..201 { tab.click("Reverse") }
  for _ in 0..200 { tab.click("Undo") }
  expect tab.is_disabled("Undo") and film(tab) == "2 1"
}

test "work goes on in the tab when the browser has no room to save it" {
  set_time_limit(2m)
  tab = open_small()
  tab.set_storage_full(true)
  tab.click("Reverse")
  expect film(tab) == "10 70 160 20 10"
  tab.click("Hang on the line")
  expect film(tab) == "10 70 160 20 10" and tab.count(css(".in-tray")) == 1
  tab.click("Undo")
  expect film(tab) == "10 70 160 20 10" and tab.count(css(".print")) == 0

  tab.click("No peeking")
  tab.hide()
  tab.show()
  expect film(tab) == "10 70" and tab.is_enabled("Redo")
}

type Interruption = reload | close | seal

test "a title is kept even if its field still has the focus" {
  set_time_limit(2m)
  tab = open_small()
  tab.click("Hang on the line")
  tab.type("Title of Comeback", "Ours")
  match each(Interruption.close, Interruption.seal, Interruption.reload) {
    :close => tab.close()
    :reload => tab.reload()
    // Another tab's No peeking puts the line away.
    :seal => for is_sealed in [true, false] { seal_elsewhere(tab, is_sealed) }
  }

  expect open_tab("/").value(css(".print input")) == "Ours"
}

test "a title is saved at every key, and Undo takes back one visit to it" {
  set_time_limit(2m)
  tab = open_small()
  tab.click("Hang on the line")
  field = css(".print input")
  for keys in [["backspace", "k", "s"], ["space", "2", "!"]] {
    tab.press_in(field, "end")
    for key in keys {
      tab.press(key)
      stored = json.decode<Work>(saved_text(tab) else "")
      expect stored.prints[0].title == tab.value(field)
    }

    tab.press("tab")
  }

  for title in ["Comebacks 2!", "Comebacks", "Comeback"] {
    expect tab.value(field) == title
    tab.click("Undo")
  }

  expect tab.count(css(".print")) == 0
  for _ in 0..3 { tab.click("Redo") }
  expect tab.value(field) == "Comebacks 2!"
}

// Two tabs

test "undo can't erase what another tab did" {
  tab = open_small()
  tab.click("Shuffle")
  other = open_tab("/")
  other.click("Reverse")
  wait(100ms)
  expect film(tab) == film(other) and tab.is_disabled("Undo")
}

test "a tab that slept through another's work doesn't erase it" {
  set_time_limit(2m)
  tab = open_small()
  tab.click("Reverse")
  tab.click("Shuffle")
  tab.click("Undo")
  theirs = Work {
    election: small_election(),
    prints: [Print { id: 1, title: "Theirs", order: [3] }],
  }

  save_elsewhere(tab, theirs, hearing: :slept_through)
  tab.click(each("Reverse", "Undo", "Redo"))
  tab.reload()
  expect tab.count(css(".print")) == 1
}

// What a tab shows on coming back, after another has saved this.
fn screen_after(work: Work, has_seal: Bool, hearing: Hearing) -> Text {
  tab = open_blank_tab(browser: hearing.name)
  save_elsewhere(tab, Work { election: small_election() })
  tab.visit("/")
  before = tab.screen()
  tab.hide()
  save_elsewhere(tab, work, hearing: hearing)
  seal_elsewhere(tab, has_seal, hearing: hearing)
  tab.show()
  expect tab.screen() != before
  tab.screen()
}

test "a tab that slept comes back showing the same as one that didn't" {
  set_time_limit(2m)
  (work, has_seal) = each(
    (Work { election: small_election() }, true),
    (Work { election: small_election(), order: [5, 4] }, false),
    (
      Work { election: small_election(), prints: [Print { id: 1, title: "New", order: [] }] },
      false,
    ),
    (Work { election: invent(1) }, true),
  )
  expect screen_after(work, has_seal, :slept_through) == screen_after(work, has_seal, :heard)
}
