import test_tabs { BrowserTab, css }
import ../rules/fixtures { early_tie, one_seat_each, small_election, weighted_sample }
import ../rules/sample { first_work }
import ../rules/work { Work, max_prints }
import ./visit { click_label, color_in, film, hue, open_small, open_with, save_elsewhere, text_of }
import ../picture/island { Island, map_height }

with test_tabs

// One pixel could be a stray grain, so this takes the commonest hue of several.
fn hue_of_south(tab: BrowserTab, print: Int) -> Text {
  hues = List.filled_by(7, step => {
    point = Island(1, 2).town(1).stepped(F64(step), 50.0)
    hue(color_in(tab, "#print-{print} figure canvas", point.x / map_width, point.y / map_height))
  })

  hues.max_by(one => hues.count(other => other == one)) else panic("no pixels were read")
}

test "two nights hang side by side, with their own stories and the same final count" {
  set_time_limit(2m)
  tab = open_small()
  tab.click("Hang on the line")
  expect tab.is_disabled("Already on the line")
  tab.click("Reverse")
  tab.click("Hang the night in the tray here")

  // Reversed, Ann's lead goes 0, 60, 180, 140, 40, and 140 beats the last batch's 120.
  expect text_of(tab, ".print .leads dd") == "40 | 140 | 180 | 0"
  expect text_of(tab, ".print .changes dd") == "1 | 0"
  expect text_of(tab, ".print .final dd") == "270 | 230 | 270 | 230"

  // By 8:30 South has been called on the first night only.
  expect hue_of_south(tab, 1) == "cyan" and hue_of_south(tab, 2) == "paper"

  // Ann could then still reach 66% on the first night, and 96% on the second.
  expect hue(color_in(tab, "#print-1 .band canvas", 0.4, 0.12)) == "paper"
  expect hue(color_in(tab, "#print-2 .band canvas", 0.4, 0.12)) == "amber"

  tab.click("Show me: Cliffhanger")
  tab.click("Hang on the line")
  expect tab.texts(css(".print .certain"))
    == ["Certain at 9:00 pm", "Certain at 9:00 pm", "Certain at 9:15 pm"]
}

test "a print can be renamed, replayed, taken down and brought back" {
  set_time_limit(2m)
  tab = open_small()
  tab.click("Hang on the line")
  tab.type("Title of Comeback", "Ours")
  tab.click("Reverse")
  tab.reload()
  tab.click("Replay Ours")
  expect film(tab) == "10 20 160 70 10" and tab.is_visible("Pause")
  tab.click("Take down Ours")
  expect tab.count(css(".print")) == 0
  tab.click("Undo")
  expect tab.value("Title of Ours") == "Ours"
}

test "a full line takes another print once one comes down" {
  set_time_limit(2m)
  prints =
    List.filled_by(max_prints, at => Print { id: u32(at + 1), title: "{at + 1}", order: [5] })
  tab = open_with(Work { election: small_election(), prints })
  expect tab.is_disabled("The line is full")
  tab.click("Take down 3")
  tab.click("Hang on the line")
  expect tab.count(css(".print")) == max_prints and tab.count(css(".in-tray")) == 1
}

test "the prints of an election by seats are in seats, and end with both seats and ballots" {
  set_time_limit(2m)
  tab = open_with(Work { ..first_work(), election: one_seat_each() })
  expect text_of(tab, ".print .certain") == "Certain at 2:00 am | Certain at 2:00 am"
  expect text_of(tab, "#print-1 dd")
    == "3 seats | 0 seats | 0 | 5 seats | 3 seats | 30,638 | 25,426"
  expect text_of(tab, "#print-2 dd")
    == "2 seats | 3 seats | 1 | 5 seats | 3 seats | 30,638 | 25,426"

  save_elsewhere(tab, Work { ..first_work(), election: weighted_sample() })
  expect text_of(tab, ".print .certain") == "Certain at 1:45 am | Certain at 12:45 am"
  expect text_of(tab, ".final dd") == "5 seats | 7 seats | 5 seats | 7 seats"
}

test "the print of a tie in seats is certain before its last ballots" {
  set_time_limit(2m)
  tab = open_with(Work { election: early_tie() })
  click_label(tab, "South")
  tab.click("Hang on the line")
  expect text_of(tab, ".print .certain, .final dd, .ballots dd")
    == "Certain at 8:30 pm | 2 seats | 2 seats | 100 | 60"
}
