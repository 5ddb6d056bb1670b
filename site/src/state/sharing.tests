import test_tabs { BrowserTab, css, open_tab }
import ../rules/election { Election }
import ../rules/fixtures { sample_reversed, small_election, weighted_sample }
import ../rules/invent { invent }
import ../rules/sample { sample }
import ../rules/work { Print, Work }
import ../views/visit {
  each_hearing, film, has_saved, link_from, link_to, open_at, open_sample, open_small, open_with,
  save_elsewhere, seat_tallies, tallies, text_of,
}

with test_tabs

test "a student opens the teacher's election, and sends back a night for the line" {
  set_time_limit(2m)
  teacher = open_small()
  teacher.click("Hang on the line")
  student = open_tab(link_from(teacher), browser: "student")
  expect tallies(student) == "0 | 0 | 500" and student.address() == "/"
  student.click("Reverse")
  student.reload()

  teacher.visit(link_from(student))
  expect film(teacher) == "10 70 160 20 10" and teacher.count(css(".print")) == 1
}

test "a link asks before it replaces someone's work, and keeps its seal" {
  set_time_limit(2m)
  teacher = open_small()
  teacher.click("No peeking")
  link = link_from(teacher)
  student = open_tab("/", browser: "student")
  student.click("Reverse")
  student.visit(link)
  student.click("Keep mine")
  expect text_of(student, ".race") == "Isle of Argent"
  student.visit(link)
  student.click("Open it")
  expect text_of(student, ".race") == "Twoshire" and student.is_checked("No peeking")
}

test "a link that was cut short changes nothing" {
  tab = open_small()
  tab.visit(link_from(tab).first_bytes(120))
  expect tab.is_visible("That link is damaged, so nothing was opened.")
  expect tallies(tab) == "30 | 170 | 300"
}

test "a link asks before it replaces work that was saved while the tab slept" {
  set_time_limit(2m)
  tab = open_tab("/")
  save_elsewhere(tab, Work { election: invent(1) }, hearing: :slept_through)
  tab.visit(link_to(small_election(), []))
  expect tab.is_visible("Keep mine") and text_of(tab, ".race") == invent(1).place
}

fn first_frame(tab: BrowserTab) -> Text { text_of(tab, ".film li:first-child :is(strong, .kind)") }

test "opening the teacher's link again asks before it replaces a student's order" {
  set_time_limit(2m)
  tab = open_sample()
  link = link_from(tab)
  tab.click("Reverse")
  tab.visit(link)
  tab.click("Keep mine")
  tab.reload()
  expect first_frame(tab) == "Loupe Valley | Mail" and not tab.is_visible("Keep mine")

  tab.visit(link)
  tab.click("Open it")
  expect first_frame(tab) == "Latent Moor | Country"
  tab.click("Undo")
  expect first_frame(tab) == "Loupe Valley | Mail"
}

test "a link doesn't ask when the order is hung, is the link's own or was never saved" {
  set_time_limit(2m)
  tab = open_sample()
  link = link_from(tab)
  tab.click("Reverse")
  tab.click("Hang on the line")
  for _ in 0..2 {
    tab.visit(link)
    expect not tab.is_visible("Keep mine") and first_frame(tab) == "Latent Moor | Country"
    expect tab.count(css(".print")) == 3
  }

  fresh = open_tab(link_to(sample, sample_reversed()), browser: "student")
  expect not fresh.is_visible("Keep mine") and first_frame(fresh) == "Loupe Valley | Mail"
}

// Ways to write three nights of the small election, which the film tells apart.
const orders: List<(List<Int>, Text)> = [
  ([], "10 20 160 70 10"),
  ([1, 2, 3, 4, 5], "10 20 160 70 10"),
  ([3], "160 10 20 70 10"),
  ([3, 99, 1, 3], "160 10 20 70 10"),
  ([1, 2, 3, 5, 4], "10 20 160 10 70"),
]

test "a link to the same election asks just when a night would be lost, and no changes nothing" {
  set_time_limit(5m)
  (hung, hung_film) = orders[each(0, 3)]
  prints: List<Print> = [Print { id: 1, title: "Hung", order: hung }]
  tab = open_small()
  for (mine, my_film) in orders {
    for (theirs, their_film) in orders {
      saved = Work { election: small_election(), order: mine, prints }
      save_elsewhere(tab, saved)
      if their_film != my_film and hung_film != my_film {
        tab.click("Next batch")
        before = tab.screen()
        tab.visit(link_to(small_election(), theirs, is_sealed: true))
        expect tab.is_visible("Keep mine")
        tab.press("escape")
        expect tab.screen() == before and has_saved(tab, saved)
        tab.visit(link_to(small_election(), theirs))
        tab.click("Open it")
      } else {
        tab.visit(link_to(small_election(), theirs))
      }

      expect not tab.is_visible("Keep mine") and film(tab) == their_film
      expect tab.count(css(".print")) == 1 and tab.address() == "/"
    }
  }
}

test "a yes to losing an order isn't a yes to losing an election that was saved meanwhile" {
  set_time_limit(2m)
  tab = open_small()
  tab.visit(link_to(small_election(), [3]))
  expect tab.is_visible("Open this link's counting order?")
  theirs = Work { election: Election { ..small_election(), place: "Theirs" } }
  save_elsewhere(tab, theirs, hearing: each_hearing())
  tab.click("Open it")
  expect tab.is_visible("Open the election of Twoshire?") and text_of(tab, ".race") == "Theirs"
  tab.click("Open it")
  expect text_of(tab, ".race") == "Twoshire" and film(tab) == "160 10 20 70 10"
}

test "a link asks about an order that was saved while the tab slept, or that couldn't be saved" {
  set_time_limit(2m)
  tab = open_small()
  tab.click("Hang on the line")
  if each(true, false) {
    reversed = Work { election: small_election(), order: [5, 4, 3, 2, 1] }
    save_elsewhere(tab, reversed, hearing: :slept_through)
  } else {
    tab.set_storage_full(true)
    tab.click("Reverse")
  }

  tab.visit(link_to(small_election(), []))
  tab.click("Keep mine")
  expect film(tab) == "10 70 160 20 10"
}

test "a link carries the seats, and asks before it replaces the same ballots without them" {
  set_time_limit(2m)
  link = link_from(open_with(Work { election: weighted_sample() }))
  fresh = open_at(link, browser: "fresh")
  for is_reloaded in [false, true] {
    if is_reloaded { fresh.reload() }
    fresh.click("Skip to the end")
    expect text_of(fresh, "tbody td:nth-child(2)") == "1 | 3 | 2 | 1 | 1 | 2 | 1 | 1"
    expect text_of(fresh, ".headline, .certain") == "Indigo wins | Certain at 12:30 am"
  }

  plain = open_with(Work { election: sample })
  plain.visit(link)
  expect plain.is_visible("Open the election of Isle of Argent?") and seat_tallies(plain) == ""
  plain.click("Open it")
  expect seat_tallies(plain) == "0 | 0 | 12"
}
