import test_tabs { BrowserTab, css }
import ../rules/election { Batch, Election, Name }
import ../rules/fixtures { small_election }
import ../rules/work { Print, Work }
import ./visit {
  click_label, color_in, go_to, hue, is_within, open_small, open_with, save_elsewhere, tallies,
  text_of,
}

with test_tabs

const chart = ".scoreboard canvas"

// The hues down the chart, at these percentages of the ballots for Ann.
fn hues(tab: BrowserTab, across: F64, percents: [F64]) -> Text {
  percents.map(percent => hue(color_in(tab, chart, across, 1.0 - percent / 100.0))).join(" ")
}

test "the band covers just the results that are still possible" {
  set_time_limit(2m)
  tab = open_small()
  expect text_of(tab, ".possible") == "Still possible: from Cyd by 440 to Ann by 160"
  expect text_of(tab, ".certain") == ""

  // After two batches Ann can end with 6% to 66%, and has 15% of what's counted.
  expect hues(tab, 0.395, [69.0, 63.0, 9.0, 3.0]) == "paper amber cyan paper"
  expect color_in(tab, chart, 0.4, 0.85).r < 60

  // After three she can end with 38% to 58%, and the fourth makes her certain to win.
  tab.click("Skip to the end")
  expect hues(tab, 0.6, [61.0, 55.0, 41.0, 35.0]) == "paper amber cyan paper"
  expect text_of(tab, ".certain") == "Certain at 9:00 pm"
  expect color_in(tab, chart, 0.8, 0.25).g < 60
  expect text_of(tab, ".possible") == "Final result: Ann by 40"
}

test "a district on the map has its own returns and band" {
  tab = open_small()
  click_label(tab, "South")
  expect tallies(tab) == "10 | 110 | 80"
  expect text_of(tab, ".race, .headline, .certain") == "South only | Cyd wins | Certain at 8:15 pm"
  expect text_of(tab, ".possible") == "Still possible: from Cyd by 180 to Cyd by 20"
  tab.click("Watch all districts")
  expect tallies(tab) == "30 | 170 | 300"
}

// The band that's ahead of the count is too faint to have a hue.
fn tints(tab: BrowserTab, canvas: Str, across: F64, percents: [F64]) -> Text {
  colors = percents.map(percent => color_in(tab, canvas, across, 1.0 - percent / 100.0))
  colors.map(color => if color.g < 225 { "band" } else { "paper" }).join(" ")
}

test "the scoreboard paints the band of the race that's watched, and a print the whole election's" {
  set_time_limit(2m)
  tab = open_small()
  tab.click("Hang on the line")
  expect tints(tab, chart, 0.9, [69.0, 63.0, 9.0, 3.0]) == "paper band band paper"

  // In South, Ann can end with 5% to 45%.
  click_label(tab, "South")
  for across in [0.3, 0.65] {
    expect tints(tab, chart, across, [48.0, 42.0, 6.5, 2.0]) == "paper band band paper"
  }

  expect tints(tab, ".print .band canvas", 0.395, [69.0, 63.0, 9.0, 3.0]) == "paper band band paper"
  expect tints(tab, ".print .band canvas", 0.6, [61.0, 55.0, 41.0, 35.0]) == "paper band band paper"
}

test "the band shows the end of a long candidate's name" {
  election = Election {
    ..small_election(),
    amber_name: "Councillor Maria Alvarez",
    cyan_name: "Councillor Maria Andrews",
  }

  tab = open_with(Work { election })
  tab.resize(390, 800)
  expect not tab.overflows_horizontally(css(".edge"))
}

fn expect_whole_names(tab: BrowserTab, band: Str, names: [Name]) {
  expect text_of(tab, "{band} :is(.amber, .cyan)") == "▲ {names[0]} | ▼ {names[1]}"
  expect not tab.overflows_horizontally(css("{band}, {band} span"))
  words = tab.bounding_boxes(css("{band} span"))
  for name in tab.bounding_boxes(css("{band} :is(.amber, .cyan)")) {
    expect words.filter(word => word.overlaps(name)) == [name]
    expect is_within(name, tab.bounding_box(css(band)))
  }
}

test "every band shows both names whole and uncovered, wherever the moment of certainty falls" {
  set_time_limit(5m)
  names: List<Name> = each(
    ["Councillor Maria Alvarez", "Councillor Maria Andrews"],
    ["W".repeat(24), "Cyd"],
    ["🦊".repeat(24), "東京都".repeat(8)],
  )

  // The first batch outweighs the rest, so the winner is certain as soon as it's counted.
  batches = List.filled_by(6, id => {
    Batch { id, district: 0, kind: :town, amber: if id == 0 { 99 } else { 1 }, cyan: 1 }
  })

  prints = List.filled_by(6, at => {
    Print { id: u32(at), title: "", order: List.filled_by(at, before => before + 1) }
  })

  election = Election { ..small_election(), amber_name: names[0], cyan_name: names[1], batches }
  tab = open_with(Work { election, prints })
  tab.set_reduced_motion(true)
  times = ["8:15", "8:30", "8:45", "9:00", "9:15", "9:30"].map(time => "Certain at {time} pm")
  expect tab.texts(css(".print .certain")) == times
  for width in [360, 640, 1280] {
    tab.resize(width, 800)
    for print in prints {
      expect_whole_names(tab, "#print-{print.id} .band", names)
      save_elsewhere(tab, Work { election, order: print.order, prints })
      go_to(tab, 6)
      expect text_of(tab, ".scoreboard .certain") == times[print.id]
      expect_whole_names(tab, ".scoreboard .band", names)
    }

    expect not tab.overflows_horizontally(css("html"))
  }
}

test "the word tie is beside the plot, level with its middle, and Certain at still fits" {
  set_time_limit(5m)

  // The first batch outweighs the rest, and the prints count it near the middle of the night.
  batches = List.filled_by(39, id => {
    Batch { id, district: id / 6, kind: :town, amber: if id == 0 { 999 } else { 1 }, cyan: 1 }
  })

  prints = [17, 18, 19].map(moment => {
    Print { id: u32(moment), title: "", order: List.filled_by(moment - 1, before => before + 1) }
  })

  districts: List<Name> = ["A", "B", "C", "D", "E", "F", "G"]
  tab = open_with(Work { election: Election { ..small_election(), districts, batches }, prints })
  tab.set_reduced_motion(true)

  // At 616 pixels the prints are at their narrowest.
  for width in [360, 616, 1280] {
    tab.resize(width, 800)
    for band in [".scoreboard", "#print-17", "#print-18", "#print-19"] {
      word = tab.bounding_box(css("{band} .middle"))
      plot = tab.bounding_box(css("{band} .band canvas"))
      expect text_of(tab, "{band} .middle") == "tie" and word.x + word.width < plot.x
      expect (word.y + word.height / 2.0 - (plot.y + plot.height / 2.0)).abs() < 4.0
      flag = tab.bounding_box(css("{band} .certain"))
      expect is_within(flag, tab.bounding_box(css("{band} .band")))
    }
  }
}

test "a band in seats has the margins at its edges, and its line follows the lead in seats won" {
  set_time_limit(2m)
  tab = open_with(Work { election: Election { ..small_election(), seats: [3, 1] } })
  tab.click("Hang on the line")

  // After two batches Cyd has South's seat, so it can end from Cyd by 4 to Ann by 2. On a scale of
  // 4 seats each way, those are at 0% and 75%, and Cyd's lead is at 37.5%.
  for canvas in [chart, ".print .band canvas"] {
    expect tints(tab, canvas, 0.3, [79.0, 71.0, 4.0]) == "paper band band"
    expect color_in(tab, canvas, 0.3, 0.625).b < 90
  }

  // The third gives North to Ann, so both ends and the line are at Ann by 2.
  tab.click("Skip to the end")
  expect tints(tab, chart, 0.9, [79.0, 71.0, 4.0]) == "paper paper paper"
  expect color_in(tab, chart, 0.9, 0.25).r < 60
  expect text_of(tab, ".certain") == "Certain at 8:45 pm | Certain at 8:45 pm"
}
