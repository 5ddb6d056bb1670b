import test_tabs { wait }
import ../views/visit { click_label, open_sample, tallies, text_of }

with test_tabs

test "a label switches between its district and the whole election, and Replay watches the whole" {
  set_time_limit(2m)
  tab = open_sample()
  click_label(tab, "Shutterby")
  expect text_of(tab, ".race") == "Shutterby only" and tallies(tab) == "1,581 | 2,923 | 997"
  click_label(tab, "Shutterby")
  expect text_of(tab, ".clock, .race") == "11:00 pm | Isle of Argent"
  expect tallies(tab) == "9,938 | 15,875 | 30,251"

  click_label(tab, "Shutterby")
  expect text_of(tab, ".race") == "Shutterby only"
  tab.click("Replay The mail comes first")
  expect text_of(tab, ".clock, .race") == "8:00 pm | Isle of Argent"
  wait(1s)
  expect text_of(tab, ".clock") == "8:15 pm" and tallies(tab) == "348 | 252 | 55,464"
}
