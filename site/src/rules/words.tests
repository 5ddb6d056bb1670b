import ./fixtures { small_election }

test "the clock runs through midnight and noon" {
  expect [0, 15, 16, 21, 64].map(moment => clock(moment))
    == ["8:00 pm", "11:45 pm", "12:00 am", "1:15 am", "12:00 pm"]
}

test "a level race has three different headlines" {
  election = small_election()
  expect headline(election, Returns { amber: 0, cyan: 0, uncounted: 4 }) == "Nothing counted yet"
  expect headline(election, Returns { amber: 1, cyan: 1, uncounted: 2 }) == "Level, for now"
  expect headline(election, Returns { amber: 2, cyan: 2, uncounted: 0 }) == "It's a tie"
}

test "a margin names whoever it favors" {
  expect [1200, 0, -3].map(lead => margin(small_election(), lead))
    == ["Ann by 1,200", "a tie", "Cyd by 3"]
}

test "the margins under the band give every uncounted ballot to one side, and then the other" {
  (amber, cyan, uncounted, caption) = each(
    (0, 0, 1000, "Still possible: from Cyd by 1,000 to Ann by 1,000"),
    (60, 40, 20, "Still possible: from a tie to Ann by 40"),
    (40, 60, 19, "Still possible: from Cyd by 39 to Cyd by 1"),
    (7, 7, 0, "Final result: a tie"),
  )
  expect possible(small_election(), Returns { amber, cyan, uncounted }) == caption
}
