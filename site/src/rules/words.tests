import ./fixtures { small_election }

test "the clock runs through midnight and noon" {
  expect [0, 15, 16, 21, 64].map(moment => clock(moment))
    == ["8:00 pm", "11:45 pm", "12:00 am", "1:15 am", "12:00 pm"]
}

fn headline_for(count: Returns) -> Text { headline(small_election(), count.standing(), count) }

test "a level race has three different headlines" {
  expect headline_for(Returns { amber: 0, cyan: 0, uncounted: 4 }) == "Nothing counted yet"
  expect headline_for(Returns { amber: 1, cyan: 1, uncounted: 2 }) == "Level, for now"
  expect headline_for(Returns { amber: 2, cyan: 2, uncounted: 0 }) == "It's a tie"
}

test "a margin names whoever it favors" {
  expect [1200, 0, -3].map(lead => margin(small_election(), :ballots(:overall), lead))
    == ["Ann by 1,200", "a tie", "Cyd by 3"]
}

test "the margins under the band give every uncounted ballot to one side, and then the other" {
  (amber, cyan, uncounted, caption) = each(
    (0, 0, 1000, "Still possible: from Cyd by 1,000 to Ann by 1,000"),
    (60, 40, 20, "Still possible: from a tie to Ann by 40"),
    (40, 60, 19, "Still possible: from Cyd by 39 to Cyd by 1"),
    (7, 7, 0, "Final result: a tie"),
  )
  standing = Returns { amber, cyan, uncounted }.standing()
  expect possible(small_election(), :ballots(:overall), standing) == caption
}

test "a margin in seats says seats, or 1 seat" {
  expect [1188, 1, 0, -1, -2].map(lead => margin(small_election(), :seats([1, 1]), lead))
    == ["Ann by 1,188 seats", "Ann by 1 seat", "a tie", "Cyd by 1 seat", "Cyd by 2 seats"]
}

test "ballots that have won no seat yet leave the race level" {
  standing = Standing { amber: 0, cyan: 0, undecided: 2, lowest: -2, highest: 2 }
  count = Returns { amber: 0, cyan: 9, uncounted: 90 }
  expect headline(small_election(), standing, count) == "Level, for now"
  expect reason_in_seats(small_election(), standing, count)
    == "No call: neither leads in seats, with 2 undecided."
}

test "a winner is said to have fewer ballots only if so, and only once all are counted" {
  standing = Standing { amber: 0, cyan: 1, undecided: 0, nobody: 1, lowest: -1, highest: -1 }
  (amber, uncounted, said) = each(
    (51, 0, "Every ballot is counted. Cyd won with fewer ballots, by 1 seat to 0."),
    (50, 0, "Every ballot is counted. Cyd won by 1 seat to 0."),
    (49, 0, "Every ballot is counted. Cyd won by 1 seat to 0."),
    (99, 1, "Called: a lead of 1 seat exceeds the 0 that Ann could still win."),
  )
  expect reason_in_seats(small_election(), standing, Returns { amber, cyan: 50, uncounted }) == said
}
