// When the teacher's form asks before it replaces what's here, and what each answer does.
import test_tabs { BrowserTab, css, open_tab, wait }
import ../rules/fixtures { small_election }
import ../rules/sample { sample }
import ../rules/work { Print, Work }
import ../views/visit {
  Hearing, each_hearing, each_source, fill_batch, film, has_saved, link_to, open_editor,
  open_sample, open_small, open_with, save_elsewhere, text_of,
}

with test_tabs

const questions = css("dialog.confirm")

test "a form that was left open doesn't erase ballots that were cast in another tab" {
  set_time_limit(2m)
  tab = open_small()
  open_editor(tab)
  tab.type("Place", "Room 9")
  other = open_tab("/")
  open_editor(other)
  fill_batch(other, "District 1 batch 1", "999", "1")
  other.click("Cast these ballots")
  wait(100ms)
  tab.click("Cast these ballots")
  wait(100ms)
  expect film(other) == "10 20 999 70 10"
}

test "the form asks before it replaces any election but the one that it was opened on" {
  set_time_limit(2m)
  tab = open_small()
  open_editor(tab)
  if each(false, true) { tab.click("The sample") }
  tab.type("Place", "Mine")
  election = Election { ..small_election(), place: "Theirs" }
  match each_source() {
    :other_tab(hearing) => save_elsewhere(tab, Work { election }, hearing: hearing)
    :this_tab => {
      tab.visit(link_to(election, []))
      tab.click("Open it")
    }
  }

  tab.click("Cast these ballots")
  expect tab.has_text(questions, "It was saved while this form was open")
  tab.click("Keep editing")
  expect text_of(tab, ".race") == "Theirs" and tab.value("Place") == "Mine"
  tab.click("Cast these ballots")
  tab.click("Replace it")
  expect text_of(tab, ".race") == "Mine" and not tab.is_visible("Cast these ballots")
}

test "a surprise asks before it replaces the teacher's own election, and Undo brings that back" {
  set_time_limit(2m)
  tab = open_sample()
  open_editor(tab)
  tab.type("Place", "Room 12")
  tab.click("Cast these ballots")
  expect text_of(tab, ".race") == "Room 12" and not tab.is_visible("Keep editing")
  tab.click("Reverse")
  order = film(tab)

  open_editor(tab)
  tab.click("A surprise")
  (place, totals) = (tab.value("Place"), text_of(tab, ".totals"))
  tab.click("Cast these ballots")
  expect tab.is_visible("Replace the election of Room 12?")
  expect tab.has_text(questions, "Its ballots, its counting order and any nights on the line")
  tab.click("Keep editing")
  expect tab.value("Place") == place and text_of(tab, ".totals") == totals
  other = open_sample()
  expect text_of(other, ".race") == "Room 12" and other.count(css(".print")) == 2

  tab.click("Cast these ballots")
  tab.click("Replace it")
  expect text_of(tab, ".race") == place and tab.count(css(".print")) == 0
  tab.click("Undo")
  expect text_of(tab, ".race") == "Room 12" and tab.count(css(".print")) == 2
  expect film(tab) == order
}

test "a first visit has no work to lose, so a surprise is cast with no question" {
  set_time_limit(2m)
  tab = open_sample()
  open_editor(tab)
  tab.click("A surprise")
  place = tab.value("Place")
  tab.click("Cast these ballots")
  expect text_of(tab, ".race") == place and tab.count(css("dialog")) == 0
}

// Leaves the form ready to cast an election of a place called Mine.
fn start_over(tab: BrowserTab, start: Str) {
  tab.click(start)

  // A form that's refused asks nothing.
  tab.type("Place", "")
  tab.click("Cast these ballots")
  expect tab.count(questions) == 0 and tab.count(css(".summary .danger")) == 1

  tab.type("Place", "Mine")
  if start == "A blank form" {
    tab.type("Orange candidate", "Cats")
    tab.type("Blue candidate", "Dogs")
    tab.type("District 1 name", "Window")
    for batch in 1..=3 { fill_batch(tab, "District 1 batch {batch}", "7", "2") }
  }
}

test "a form that was started over asks once about any saved work, and no changes nothing" {
  set_time_limit(5m)

  // With no hearing, the work is saved before the form opens.
  (start, meanwhile, election) = each<(Text, Hearing?, Election)>(
    ("A blank form", none, small_election()),
    ("The sample", none, sample),
    ("A surprise", Hearing.heard, sample),
    ("The sample", Hearing.heard, small_election()),
    ("A surprise", Hearing.slept_through, small_election()),
    ("The sample", Hearing.slept_through, sample),
  )
  saved = Work { election, order: [3], prints: [Print { id: 1, title: "Hung", order: [2] }] }

  tab = open_sample()
  if meanwhile is none { save_elsewhere(tab, saved) }
  open_editor(tab)
  start_over(tab, start)
  if meanwhile is some(hearing) { save_elsewhere(tab, saved, hearing: hearing) }

  totals = text_of(tab, ".totals")
  for is_by_key in [false, true] {
    tab.click("Cast these ballots")
    expect tab.is_visible("Replace the election of {election.place}?")
    if is_by_key { tab.press("escape") } else { tab.click("Keep editing") }
    expect tab.count(questions) == 0 and has_saved(tab, saved)
    expect tab.value("Place") == "Mine" and text_of(tab, ".totals") == totals
  }

  tab.click("Cast these ballots")
  tab.click("Replace it")
  expect tab.count(css("dialog")) == 0 and text_of(tab, ".race") == "Mine"
  tab.click("Undo")
  expect has_saved(tab, saved)
}

test "an election that's saved while the form's question is open brings no second question" {
  set_time_limit(2m)
  tab = open_small()
  open_editor(tab)
  tab.click("The sample")
  tab.click("Cast these ballots")
  theirs = Work { election: Election { ..small_election(), place: "Theirs" } }
  save_elsewhere(tab, theirs, hearing: each_hearing())
  tab.click("Replace it")
  expect tab.count(css("dialog")) == 0 and text_of(tab, ".race") == sample.place
  tab.click("Undo")
  expect has_saved(tab, theirs)
}

test "the form keeps an order and a print that were saved while it was open" {
  set_time_limit(2m)
  tab = open_small()
  open_editor(tab)
  fill_batch(tab, "District 1 batch 1", "999", "1")
  print = Print { id: 1, title: "Theirs", order: [] }
  theirs = Work { election: small_election(), order: [3], prints: [print] }
  save_elsewhere(tab, theirs)
  tab.click("Cast these ballots")
  expect film(tab) == "999 10 20 70 10" and text_of(tab, ".final dd") == "1,109 | 191"
}

test "the form's question shows the widest place's name whole on a phone" {
  set_time_limit(2m)
  tab = open_with(Work { election: Election { ..small_election(), place: "W".repeat(24) } })
  tab.resize(360, 740)
  open_editor(tab)
  tab.click("The sample")
  tab.click("Cast these ballots")
  expect not tab.overflows_horizontally(questions)
}
