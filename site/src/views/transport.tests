import test_tabs { wait }
import ./visit { open_small, tallies, text_of }

with test_tabs

test "the scoreboard follows the count, batch by batch" {
  tab = open_small()
  expect text_of(tab, ".clock, .progress") == "8:30 pm | 2 of 5 batches in"
  expect text_of(tab, ".tallies dt") == "Ann | Cyd | Uncounted"
  expect tallies(tab) == "30 | 170 | 300"
  expect text_of(tab, ".headline") == "Cyd leads, for now"
  expect text_of(tab, ".reason") == "No call: a lead of 140 doesn't exceed 300 uncounted."

  tab.type("Time of night", "4")
  expect text_of(tab, ".headline") == "Ann wins"
  expect text_of(tab, ".reason") == "Called: a lead of 40 exceeds 20 uncounted."

  tab.click("Previous batch")
  expect tallies(tab) == "190 | 210 | 100"
  tab.click("Skip to the end")
  expect tallies(tab) == "270 | 230 | 0" and tab.is_disabled("Next batch")
  tab.click("Back to the start")
  expect tallies(tab) == "0 | 0 | 500" and tab.is_disabled("Previous batch")
}

test "the count pauses, stops at the end, and starts again from nothing" {
  tab = open_small()
  tab.click("Count")
  wait(1s)
  tab.click("Pause")
  wait(3s)
  expect text_of(tab, ".clock") == "8:45 pm"

  tab.click("Count")
  wait(3s)
  expect tallies(tab) == "270 | 230 | 0"
  tab.click("Count again")
  expect tallies(tab) == "0 | 0 | 500"
  wait(1s)
  expect tallies(tab) == "10 | 110 | 380"
}

test "stepping by hand stops a running count" {
  tab = open_small()
  tab.click("Count")
  tab.click("Next batch")
  wait(3s)
  expect text_of(tab, ".clock") == "8:45 pm"
}
