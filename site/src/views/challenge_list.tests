import test_tabs { css }
import ./visit { open_small, text_of }

with test_tabs

test "the challenges give goals for this election, and score the order in the tray" {
  tab = open_small()
  expect tab.texts(css(".brief")) == [
    "Put Ann 180 ahead.",
    "Put Cyd 140 ahead, and watch it melt.",
    "Make the lead change hands 3 times.",
    "Make the result certain by 9:00 pm.",
    "Keep the result in doubt until 9:15 pm.",
  ]
  expect text_of(tab, ".score").replace("This order: ", "")
    == "40 ahead | 140 ahead | 1 time | 9:00 pm | 9:00 pm"
  expect text_of(tab, ".met h3") == "Comeback | Early night"
}

test "Show me meets the challenge, and counts from the start" {
  set_time_limit(2m)
  tab = open_small()
  for title in ["Landslide", "Comeback", "Seesaw", "Early night", "Cliffhanger"] {
    tab.click("Show me: {title}")
    expect text_of(tab, ".met h3").contains(title)
    expect text_of(tab, ".clock") == "8:00 pm" and tab.is_visible("Pause")
  }
}
