import test_tabs { BrowserTab, css }
import ../rules/fixtures { early_tie, one_seat_each, weighted_sample }
import ../rules/work { Work }
import ./visit {
  click_label, go_to, open_north_and_south, open_small, open_with, seat_tallies, tallies, text_of,
}

with test_tabs

fn verdict(tab: BrowserTab) -> Text { text_of(tab, ".headline, .scoreboard .certain") }

test "the scoreboard follows the count, batch by batch" {
  tab = open_small()
  expect text_of(tab, ".clock, .progress") == "8:30 pm | 2 of 5 batches in"
  expect text_of(tab, ".tallies dt") == "Ann | Cyd | Uncounted"
  expect tallies(tab) == "30 | 170 | 300"
  expect text_of(tab, ".headline") == "Cyd leads, for now"
  expect text_of(tab, ".reason") == "No call: a lead of 140 doesn't exceed 300 uncounted."

  go_to(tab, 4)
  expect text_of(tab, ".headline") == "Ann wins"
  expect text_of(tab, ".reason") == "Called: a lead of 40 exceeds 20 uncounted."

  tab.click("Previous batch")
  expect tallies(tab) == "190 | 210 | 100"
  tab.click("Skip to the end")
  expect tallies(tab) == "270 | 230 | 0" and tab.is_disabled("Next batch")
  tab.click("Back to the start")
  expect tallies(tab) == "0 | 0 | 500" and tab.is_disabled("Previous batch")
}

test "with one seat each, the sample's headline follows the seats and not the ballots" {
  set_time_limit(2m)
  tab = open_with(Work { election: one_seat_each() })
  expect text_of(tab, ".clock") == "11:00 pm"
  expect text_of(tab, ".seats :is(dt, dd)") == "Marigold | 0 | Indigo | 2 | Undecided | 6"
  expect tallies(tab) == "9,938 | 15,875 | 30,251"
  expect text_of(tab, ".possible")
    == "Still possible: from Indigo by 8 seats to Marigold by 4 seats"
  expect text_of(tab, ".reason")
    == "No call: a lead of 2 seats doesn't exceed the 6 that Marigold could still win."
  expect text_of(tab, ".share") == "The lead in seats won (dotted: still to come)"

  go_to(tab, 20, clock: "1:00 am")
  expect tallies(tab) == "24,200 | 23,015 | 8,849" and seat_tallies(tab) == "1 | 3 | 4"
  expect verdict(tab) == "Indigo leads, for now"

  go_to(tab, 23, clock: "1:45 am")
  expect seat_tallies(tab) == "4 | 3 | 1" and verdict(tab) == "Marigold leads, for now"
  expect text_of(tab, ".possible") == "Still possible: from a tie to Marigold by 2 seats"

  go_to(tab, 24, clock: "2:00 am")
  expect verdict(tab) == "Marigold wins | Certain at 2:00 am"
  expect text_of(tab, ".possible") == "Final result: Marigold by 2 seats"
  expect text_of(tab, ".reason") == "Every ballot is counted. Marigold won by 5 seats to 3."
}

test "a winner by seats is called early, and only at the end is said to have fewer ballots" {
  set_time_limit(2m)
  tab = open_with(Work { election: weighted_sample() })
  go_to(tab, 17, clock: "12:15 am")
  expect seat_tallies(tab) == "0 | 5 | 7" and verdict(tab) == "Indigo leads, for now"

  go_to(tab, 18, clock: "12:30 am")
  expect verdict(tab) == "Indigo wins | Certain at 12:30 am"
  expect seat_tallies(tab) == "0 | 7 | 5" and tallies(tab).ends_with(" | 18,553")
  expect text_of(tab, ".possible") == "Still possible: from Indigo by 12 seats to Indigo by 2 seats"
  expect text_of(tab, ".reason")
    == "Called: a lead of 7 seats exceeds the 5 that Marigold could still win."

  go_to(tab, 23, clock: "1:45 am")
  expect not tab.has_text(css("body"), "fewer ballots")
  go_to(tab, 24, clock: "2:00 am")
  expect seat_tallies(tab) == "5 | 7 | 0"
  expect text_of(tab, ".reason")
    == "Every ballot is counted. Indigo won with fewer ballots, by 7 seats to 5."
}

test "an election is called while a district that can at worst be tied is still open" {
  set_time_limit(2m)
  tab = open_north_and_south(20)
  expect text_of(tab, ".clock") == "8:15 pm" and verdict(tab) == "Ann leads, for now"
  expect text_of(tab, ".possible") == "Still possible: from a tie to Ann by 6 seats"

  go_to(tab, 2, clock: "8:30 pm")
  expect text_of(tab, ".call") == "Ann, at 8:15 pm | Too early to call"
  expect seat_tallies(tab) == "3 | 0 | 3" and verdict(tab) == "Ann wins | Certain at 8:30 pm"
  expect text_of(tab, ".possible") == "Still possible: from Ann by 3 seats to Ann by 6 seats"
  expect text_of(tab, ".reason")
    == "Called: a lead of 3 seats exceeds the 0 that Cyd could still win."

  go_to(tab, 3, clock: "8:45 pm")
  expect text_of(tab, ".seats :is(dt, dd)") == "Ann | 3 | Cyd | 0 | Undecided | 0 | Nobody | 3"
}

test "one more uncounted ballot holds that call back, and equal seats are a tie" {
  set_time_limit(2m)
  tab = open_north_and_south(21)
  go_to(tab, 2, clock: "8:30 pm")
  expect verdict(tab) == "Ann leads, for now"
  go_to(tab, 3, clock: "8:45 pm")
  expect verdict(tab) == "It's a tie | Certain at 8:45 pm"
  expect seat_tallies(tab) == "3 | 3 | 0" and tallies(tab) == "90 | 71 | 0"
  expect text_of(tab, ".reason") == "Every ballot is counted. Each candidate has 3 seats."
}

test "a tie in seats is declared with ballots still uncounted" {
  set_time_limit(2m)
  tab = open_with(Work { election: early_tie() })
  expect text_of(tab, ".clock") == "8:30 pm" and verdict(tab) == "It's a tie | Certain at 8:30 pm"
  expect text_of(tab, ".possible") == "Final result: a tie" and tallies(tab) == "90 | 50 | 20"
  expect text_of(tab, ".reason") == "Tied: each candidate has 2 seats, and none is undecided."
}

test "a district that's watched shows just what it does under Most ballots" {
  set_time_limit(2m)
  tab = open_with(Work { election: weighted_sample() })
  click_label(tab, "Shutterby")
  expect tallies(tab) == "1,581 | 2,923 | 997" and seat_tallies(tab) == ""
  expect text_of(tab, ".reason, .possible, .share")
    == [
      "Called: a lead of 1,342 exceeds 997 uncounted.",
      "Still possible: from Indigo by 2,339 to Indigo by 345",
      "How the counted ballots are split (dotted: still to come)",
    ].join(" | ")
  tab.click("Watch all districts")
  expect seat_tallies(tab) == "0 | 5 | 7"
}
