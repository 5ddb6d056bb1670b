import test_tabs { css }
import ../rules/fixtures { north_and_south, one_seat_each }
import ../rules/work { Work }
import ./visit { fill_batch, open_editor, open_sample, open_small, open_with, tallies, text_of }

with test_tabs

test "the challenges give goals for this election, and score the order in the tray" {
  tab = open_small()
  expect tab.texts(css(".brief")) == [
    "Put Ann 180 ahead.",
    "Put Cyd 140 ahead, and watch it melt.",
    "Make the lead change hands 3 times.",
    "Make the result certain by 9:00 pm.",
    "Keep the result in doubt until 9:15 pm.",
  ]
  expect text_of(tab, ".score").replace("This order: ", "")
    == "40 ahead | 140 ahead | 1 time | 9:00 pm | 9:00 pm"
  expect text_of(tab, ".met h3") == "Comeback | Early night"
}

test "Show me meets the challenge, and counts from the start" {
  set_time_limit(2m)
  tab = open_small()
  for title in ["Landslide", "Comeback", "Seesaw", "Early night", "Cliffhanger"] {
    tab.click("Show me: {title}")
    expect text_of(tab, ".met h3").contains(title)
    expect text_of(tab, ".clock") == "8:00 pm" and tab.is_visible("Pause")
  }
}

test "under Most seats the challenges are in seats, and Show me meets each" {
  set_time_limit(2m)
  tab = open_with(Work { election: one_seat_each() })
  expect tab.texts(css(".brief")) == [
    "Put Marigold 5 seats ahead.",
    "Put Indigo 3 seats ahead, and watch it melt.",
    "Make the lead change hands 3 times.",
    "Make the result certain by 11:15 pm.",
    "Keep the result in doubt until 2:00 am.",
  ]
  expect text_of(tab, ".score").replace("This order: ", "")
    == "2 seats ahead | 3 seats ahead | 1 time | 2:00 am | 2:00 am"

  for (title, score) in [
    ("Landslide", "5 seats ahead"), ("Comeback", "3 seats ahead"), ("Seesaw", "3 times"),
    ("Early night", "11:15 pm"), ("Cliffhanger", "2:00 am"),
  ] {
    tab.click("Show me: {title}")
    expect text_of(tab, ".met h3").contains(title)
    expect tab.texts(css(".met .score")).has("This order: {score}")
  }
}

test "no challenge is offered if every district's seats go to nobody" {
  tab = open_with(Work { election: north_and_south(2, [(0, 9, 1), (0, 1, 9), (1, 4, 4)]) })
  expect tab.count(css(".brief")) == 0
  expect tab.is_visible("Every district is tied, so there's no trick to play.")
}

test "no challenge is offered if every batch is evenly split, and the tie is certain at the end" {
  set_time_limit(5m)
  tab = open_sample()
  open_editor(tab)
  for district in 1..=8 {
    for batch in 1..=3 {
      fill_batch(tab, "District {district} batch {batch}", "5", "5")
    }
  }

  tab.click("Cast these ballots")
  expect tab.count(css(".brief")) == 0
  expect tab.is_visible("Every batch is evenly split, so there's no trick to play.")
  tab.click("Skip to the end")
  expect text_of(tab, ".headline, .scoreboard .certain") == "It's a tie | Certain at 2:00 am"
  expect tallies(tab) == "120 | 120 | 0"
}
