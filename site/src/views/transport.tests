import test_tabs { css, role, wait }
import ./visit {
  click_label, film, go_to, is_within, next_call_button, open_north_and_south, open_sample,
  open_small, saved_text, stops, tallies, text_of,
}
import ../rules/fixtures { late_calls }

with test_tabs

test "the count pauses, stops at the end, and starts again from nothing" {
  tab = open_small()
  tab.click("Count")
  wait(1s)
  tab.click("Pause")
  wait(3s)
  expect text_of(tab, ".clock") == "8:45 pm"

  tab.click("Count")
  wait(3s)
  expect tallies(tab) == "270 | 230 | 0"
  tab.click("Count again")
  expect tallies(tab) == "0 | 0 | 500"
  wait(1s)
  expect tallies(tab) == "10 | 110 | 380"
}

test "stepping by hand stops a running count" {
  tab = open_small()
  tab.click("Count")
  tab.click("Next batch")
  wait(3s)
  expect text_of(tab, ".clock") == "8:45 pm"
}

test "Next call stops at each of the sample's calls, and changes no order or ballot" {
  set_time_limit(2m)
  tab = open_sample()
  (order, saved) = (film(tab), saved_text(tab))
  expect tab.is_enabled("Next call, at 12:30 am")
  expect stops(tab) == late_calls
  tab.click("Back to the start")
  expect stops(tab) == ["8:15 pm", "10:15 pm"] + late_calls
  expect film(tab) == order and saved_text(tab) == saved and tab.is_disabled("Undo")
}

test "Next call pauses a running count" {
  set_time_limit(2m)
  tab = open_sample()
  tab.click("Count")
  tab.click("Next call, at 12:30 am")
  wait(3s)
  expect text_of(tab, ".transport .primary, .clock") == "Count | 12:30 am"
}

test "Next call's tip doesn't go on naming a call that the count has passed" {
  set_time_limit(2m)
  tab = open_sample()
  tab.click("Count")
  tab.hover(next_call_button())
  wait(1s)
  expect tab.texts(role(:tooltip)) == ["Next call, at 12:30 am"]
  wait(5s)
  expect text_of(tab, ".clock") == "12:30 am"
  expect not tab.texts(role(:tooltip)).has("Next call, at 12:30 am")

  tab.click("Pause")
  tab.hover(next_call_button())
  wait(1s)
  expect tab.texts(role(:tooltip)) == ["Next call, at 1:00 am"]
}

test "Next call keeps the focus from one press of a key to the next" {
  set_time_limit(2m)
  tab = open_sample()
  tab.press_in(next_call_button(), "enter")
  tab.press("enter")
  expect text_of(tab, ".clock") == "1:00 am"
}

test "Next call stops where the election becomes certain, though no district is called" {
  set_time_limit(2m)
  tab = open_sample()
  tab.click("Reverse")
  go_to(tab, 19, clock: "12:45 am")
  expect stops(tab) == ["1:00 am", "1:15 am", "1:30 am", "2:00 am"]
}

test "while a district is watched, Next call stops only for it" {
  set_time_limit(2m)
  tab = open_sample()
  click_label(tab, "Grainford")
  expect stops(tab) == ["1:45 am"]
  go_to(tab, 12)
  click_label(tab, "Shutterby")
  expect text_of(tab, ".clock") == "11:00 pm" and tab.is_disabled("No calls left")
}

test "Next call stops for a tie, and just once for a batch with two tags" {
  set_time_limit(2m)
  (last_for_cyd, times) = each((20, "8:30 pm, 8:45 pm"), (21, "8:45 pm"))
  tab = open_north_and_south(last_for_cyd)
  expect text_of(tab, ".clock") == "8:15 pm"
  expect stops(tab).join(", ") == times
}

test "the buttons and the slider share a line on a phone" {
  set_time_limit(2m)
  tab = open_small()
  tab.resize(360, 740)
  (bar, slider) = (tab.bounding_box(css(".transport")), tab.bounding_box("Time of night"))
  buttons = tab.bounding_boxes(css(".transport .icon"))
  expect buttons.size == 5
  for button in buttons {
    expect is_within(button, bar) and button.y < slider.y + slider.height
    expect slider.y < button.y + button.height
  }
}
