import test_tabs { css, open_tab, wait }
import ./rules/election { Batch, Election, Kind, max_batches, max_districts, max_votes }
import ./rules/fixtures { small_election }
import ./rules/sample { first_work, sample }
import ./rules/seats { Seats }
import ./rules/work { Print, Work }
import ./views/visit {
  expect_readable_print, is_within, open_sample, open_small, open_with, seat_tallies, tallies,
  text_of,
}

with test_tabs

fn largest_work() -> Work {
  election = Election {
    place: "The Commonwealth of Wham",
    amber_name: "Wilhelmina Wolstenholmes",
    cyan_name: "Maximilian Featherstones",
    map_seed: 3,
    districts: List.filled_by(max_districts, at => "Much Wenlock on Marsh {at}"),
    batches: List.filled_by(max_batches, id => {
      cyan = if id == 0 { max_votes - 1 } else { max_votes }
      Batch { id, district: id / 6, kind: Kind.all[id % 3], amber: max_votes, cyan }
    }),
  }

  Work { election, prints: [Print { id: 1, title: "By a whisker", order: [] }] }
}

test "a first visit opens on a lead that won't last" {
  set_time_limit(2m)
  tab = open_tab("/")
  expect text_of(tab, ".headline") == "Indigo leads, for now"
  expect text_of(tab, ".final dd") == "30,638 | 25,426 | 30,638 | 25,426"
  expect tab.has_text(css("footer.columns"), "Each grain is one ballot.")
  tab.click("Skip to the end")
  expect text_of(tab, ".headline") == "Marigold wins"
}

// README.md walks a teacher through this.
test "a first lesson: the reversed sample has the same totals, and is certain sooner" {
  set_time_limit(2m)
  tab = open_sample()
  expect text_of(tab, ".clock, .headline") == "11:00 pm | Indigo leads, for now"
  expect tallies(tab) == "9,938 | 15,875 | 30,251"

  for (step, time) in [("Skip to the end", "1:30 am"), ("Reverse", "1:00 am")] {
    tab.click(step)
    expect text_of(tab, ".headline, .scoreboard .certain") == "Marigold wins | Certain at {time}"
    expect tallies(tab) == "30,638 | 25,426 | 0"
  }

  tab.click("Hang on the line")
  third = ".line li:nth-child(3)"
  expect tab.value(css("{third} input")) == "Night 3"
  expect text_of(tab, "{third} :is(figcaption, .certain, dt, dd)")
    == [
      "The map at 11:00 pm | Certain at 1:00 am",
      "Biggest leads | 11,149 | 0",
      "Lead changes | 0",
      "Final count | 30,638 | 25,426",
    ].join(" | ")
}

test "the largest election is won by a single ballot, and fits a phone" {
  set_time_limit(2m)
  tab = open_with(largest_work())
  tab.resize(360, 740)
  tab.click("Skip to the end")
  wait(1s)
  expect tallies(tab) == "71,999,928 | 71,999,927 | 0"
  expect text_of(tab, ".print .certain") == "Certain at 2:00 pm"
  expect not tab.overflows_horizontally(css("html"))
}

test "the longest names and numbers aren't cut off, on a phone or a projector" {
  set_time_limit(2m)
  tab = open_with(largest_work())
  for width in [360, 900, 1366] {
    tab.resize(width, 740)
    parts = [".frame", ".frame > *", ".label", ".race", ".headline", ".tallies *", ".print dl"]
    expect parts.filter(part => tab.overflows_horizontally(css(part))).join(", ") == ""
  }
}

test "the largest election's tags cover nothing, on a phone or a projector" {
  set_time_limit(5m)
  var work = largest_work()
  work.election.amber_name = each("Wilhelmina Wolstenholmes", "W".repeat(24))
  work.election.cyan_name = "M".repeat(24)
  work.election.districts = List.filled_by(max_districts, at => "Much Wenlock on Marsh {at + 10}")
  for at in 30..max_batches { work.election.batches[at].cyan = 100_000 }

  tab = open_with(work)
  tab.set_reduced_motion(true)
  for width in [360, 1280] {
    tab.resize(width, 740)
    expect tab.count(css(".frame:has(.tag:not(.election))")) == 12
    expect text_of(tab, ".tag.election") == "Certain"
    frames = tab.bounding_boxes(css(".frame"))
    parts = tab.bounding_boxes(css(".frame > :not(.tags), .film li > button"))
    expect parts.size == 6 * max_batches
    for tag in tab.bounding_boxes(css(".tag")) {
      expect frames.any(frame => is_within(tag, frame))
      expect not parts.any(part => part.overlaps(tag))
    }

    expect not tab.overflows_horizontally(css("html, .frame, .tag"))
  }
}

test "a print's caption is clear of its peg, and the candidates' names head its figures" {
  set_time_limit(2m)
  work = each(first_work(), largest_work())
  tab = open_with(work)
  tab.set_reduced_motion(true)
  for width in [360, 640, 1280] {
    tab.resize(width, 740)
    expect_readable_print(tab, work.election)
  }
}

test "twelve districts of 99 seats fit a phone and a projector, however they end" {
  set_time_limit(5m)
  var work = largest_work()
  work.election.seats = List.filled(max_districts, Seats(99))

  // Only the first district has a winner, unless the widest name there is wins every batch.
  is_swept = each(false, true)
  if is_swept {
    work.election.amber_name = "W".repeat(24)
    work.election.cyan_name = "M".repeat(24)
    work.election.batches = work.election.batches.map(batch => Batch { ..batch, cyan: 999_998 })
  }

  tab = open_with(work)
  tab.set_reduced_motion(true)
  ending = if is_swept { "1,188 | 0 | 0" } else { "99 | 0 | 0 | 1,089" }
  for (step, shown) in [("Back to the start", "0 | 0 | 1,188"), ("Skip to the end", ending)] {
    tab.click(step)
    expect seat_tallies(tab) == shown
    for width in [360, 616, 900, 1280] {
      tab.resize(width, 740)
      expect_readable_print(tab, work.election)
      parts = [".seats *", ".reason", ".possible", ".challenges li"]
      expect parts.filter(part => tab.overflows_horizontally(css(part))).join(", ") == ""
    }
  }
}

test "clicking about at random breaks nothing" {
  set_time_limit(5m)
  open_small().run_random_steps(80)
}

test "clicking about at random in an election by seats breaks nothing" {
  set_time_limit(5m)
  open_with(Work { election: Election { ..small_election(), seats: [2, 3] } }).run_random_steps(80)
}
