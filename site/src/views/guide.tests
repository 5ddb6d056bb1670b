import test_tabs { css }
import ../rules/sample { sample }
import ../rules/work { Work }
import ./visit { halide_bay_town, open_sample, open_with, recast, tallies }
import ../rules/fixtures { one_seat_each }

with test_tabs

test "the page's explanations describe the rule in force" {
  set_time_limit(2m)
  is_by_seats = each(false, true)
  tab = open_with(Work { election: if is_by_seats { one_seat_each() } else { sample } })
  expect tab.has_text(css("footer.columns"), "whoever has the most seats") == is_by_seats
  expect tab.has_text(css("footer.columns"), "whoever has the most ballots") != is_by_seats
  expect tab.screen().lower_ascii().contains("seat") == is_by_seats
}

test "a grain is one ballot in an election of up to 60,000" {
  set_time_limit(2m)
  tab = open_sample()
  for (entry, uncounted, said) in [
    ("6354", "60,000", "Each grain is one ballot."),
    ("6355", "60,001", "Each grain is up to 2 ballots."),
  ] {
    recast(tab, halide_bay_town, entry)
    expect tallies(tab) == "0 | 0 | {uncounted}" and tab.has_text(css("footer.columns"), said)
  }
}
