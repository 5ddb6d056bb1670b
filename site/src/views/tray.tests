import test_tabs { BrowserTab, TestColor, wait }
import ../picture/island { Island }
import ../rules/election { Batch, Election, Votes }
import ../rules/fixtures { small_election }
import ../rules/work { Work }
import ./visit { color_in, hue, open_small, open_with, text_of }

with test_tabs

// The average color around a town of the small election's island.
fn town_color(tab: BrowserTab, district: Size) -> TestColor {
  town = Island(1, 2).town(district)
  colors = List.filled_by(8, step => {
    point = town.stepped(F64(step), 6.0)
    across = (point.x + paint_tray.inset) / paint_tray.width
    color_in(tab, "#map", across, (point.y + paint_tray.inset) / paint_tray.height)
  })

  TestColor { r: colors.sum(color => color.r) / 8, b: colors.sum(color => color.b) / 8 }
}

fn hues(tab: BrowserTab) -> Text {
  wait(2s)
  "{hue(town_color(tab, 0))} {hue(town_color(tab, 1))}"
}

// Each town votes one way, and the mail is large enough to keep both districts from being called.
fn open_two_towns(amber_mail: Votes) -> BrowserTab {
  batches: List<Batch> = [
    Batch { id: 1, district: 0, kind: :town, amber: 5000, cyan: 0 },
    Batch { id: 2, district: 1, kind: :town, amber: 0, cyan: 5000 },
    Batch { id: 3, district: 0, kind: :mail, amber: amber_mail, cyan: 6000 - amber_mail },
    Batch { id: 4, district: 1, kind: :mail, amber: amber_mail, cyan: 6000 - amber_mail },
  ]
  open_with(Work { election: Election { ..small_election(), batches }, order: [2, 1, 3, 4] })
}

test "grains surface where and when their batch is counted, and go when it's uncounted" {
  set_time_limit(2m)
  tab = open_two_towns(0)
  expect hues(tab) == "amber cyan"
  tab.click("Back to the start")
  expect hues(tab) == "paper paper"
  tab.click("Next batch")
  expect hues(tab) == "paper cyan"
  tab.click("Sort")
  tab.click("One district at a time")
  expect hues(tab) == "amber paper"
}

test "the map gives away nothing about uncounted ballots" {
  set_time_limit(2m)
  var seen = List<TestColor>()
  for amber_mail in [0, 6000] {
    tab = open_two_towns(amber_mail)
    wait(2s)
    seen.push(town_color(tab, 0))
    tab.close()
  }

  expect seen[0] == seen[1] and hue(seen[0]) == "amber"
}

test "a district and its label take a color only when it's called" {
  set_time_limit(2m)
  tab = open_small()
  expect hues(tab) == "paper cyan"
  expect text_of(tab, ".label.cyan") == "South" and text_of(tab, ".label.amber") == ""
  tab.click("Next batch")
  expect text_of(tab, ".label.cyan") == "South" and text_of(tab, ".label.amber") == "North"
  expect hue(color_in(tab, "#map", 0.38, 0.72)) == "amber"
}
