// The districts' labels, as Chromium lays them out.
import test_tabs { BrowserTab, css }
import ../picture/island { Island }
import ../picture/labels { number_height, number_width }
import ../picture/paint_tray
import ../picture/shapes { Point }
import ../rules/election { Batch, Election, Name }
import ../rules/fixtures { small_election }
import ../rules/work { Work }
import ./visit { is_within, link_to, open_sample, open_with, text_of }
import ../rules/sample { sample }

with test_tabs

const wards: List<Name> = List.filled_by(12, at => "Springfield Ward {at + 1}")

// Each district has one batch. Ann wins the first, Cyd the second, the third is tied, and so on.
fn open_map(map_seed: u16, districts: [Name]) -> BrowserTab {
  batches = List.filled_by(districts.size, id => {
    Batch { id, district: id, kind: :town, amber: [3, 1, 2][id % 3], cyan: 2 }
  })

  election = Election { ..small_election(), map_seed, districts: copy districts, batches }
  open_with(Work { election })
}

fn expect_clear_labels(tab: BrowserTab, count: Int) {
  (boxes, tray) = (tab.bounding_boxes(css(".label")), tab.bounding_box(css("#map")))
  expect boxes.size == count
  for at, box in boxes {
    expect boxes[..at].filter(other => other.overlaps(box)) == []
    expect is_within(box, tray)
  }

  expect not tab.overflows_horizontally(css(".label"))
  expect not tab.overflows_horizontally(css("html"))
}

// Looks at each width before the count, and again with every district called.
fn expect_clear_map(tab: BrowserTab, count: Int, widths: [Int]) {
  for (step, marks) in [("Back to the start", 0), ("Skip to the end", count)] {
    if tab.is_enabled(step) { tab.click(step) }
    for width in widths {
      tab.resize(width, 800)
      expect_clear_labels(tab, count)
      expect tab.count(css(".label svg")) == marks
    }
  }
}

test "Springfield's twelve wards have labels that don't cover each other" {
  set_time_limit(2m)
  tab = open_map(7, wards)
  expect_clear_map(tab, 12, [360, 390, 1280])
}

test "the sample keeps its names from 390 pixels up" {
  set_time_limit(2m)
  tab = open_sample()
  for width in [390, 480, 897, 1280, 1920] {
    expect_clear_map(tab, 8, [width])
    expect tab.texts(css(".label")) == sample.districts
  }
}

fn named(count: Int, start: Str) -> List<Name> {
  List.filled_by(count, at => "{start}{Char(u8(65 + at))}")
}

test "no labels overlap or leave the tray, whatever the map, the names and the width" {
  set_time_limit(10m)

  // Of all the maps, 58961 has the closest of twelve towns, and 22483 the closest of seven.
  (seed, names) = each(
    (1, wards),
    (7, wards),
    (58961, wards),
    (1, named(12, "Much Wenlock upon Marsh")),
    (7, named(12, "W".repeat(23))),
    (58961, named(12, "W".repeat(23))),
    (58961, named(12, "")),
    (22483, named(7, "Ward ")),
    (3, named(5, "東京都".repeat(7))),
    (2, named(3, "Much Wenlock upon Marsh")),
  )
  tab = open_map(u16(seed), names)
  expect_clear_map(tab, names.size, [360, 390, 600, 897, 1280])
  for width in [360, 390, 1280] {
    tab.resize(width, 800)
    tab.click(css(".label:nth-of-type(3)"))
    expect text_of(tab, ".race") == "{names[2]} only"
    expect_clear_labels(tab, names.size)
    tab.click("Watch all districts")
  }
}

test "numbers sit on their towns, show their calls, and have a key of the full names" {
  set_time_limit(2m)
  tab = open_map(7, wards)
  tab.click("Skip to the end")
  for width in [360, 1280] {
    tab.resize(width, 800)
    expect text_of(tab, ".label.amber") == "1 | 4 | 7 | 10"
    expect text_of(tab, ".label.cyan") == "2 | 5 | 8 | 11"
    expect tab.texts(css(".key li")) == List.filled_by(12, at => "{at + 1} {wards[at]}")
    expect not tab.overflows_horizontally(css(".key, .key li"))

    tray = tab.bounding_box(css("#map"))
    scale = paint_tray.width / tray.width
    for district, box in tab.bounding_boxes(css(".label")) {
      expect box.width * scale < number_width and box.height * scale < number_height
      middle = Point {
        x: (box.x + box.width / 2.0 - tray.x) * scale - paint_tray.inset,
        y: (box.y + box.height / 2.0 - tray.y) * scale - paint_tray.inset,
      }

      expect middle.distance(Island(7, 12).town(district)) < 5.0
    }
  }

  tab.click("Springfield Ward 12")
  expect text_of(tab, ".race") == "Springfield Ward 12 only"
}

test "names come back when there's room for them, in a wider window or another election" {
  set_time_limit(2m)
  names = named(8, "Halide Bay ")
  tab = open_map(7, names)
  for (width, shown) in [(360, List<Name>()), (1280, names)] {
    tab.resize(width, 800)
    expect tab.texts(css(".label:not(.numbered)")) == shown
    expect tab.count(css(".key li")) == 8 - shown.size
  }

  tab.resize(360, 800)
  tab.visit(link_to(small_election(), []))
  tab.click("Open it")
  expect text_of(tab, ".label") == "North | South" and tab.count(css(".key")) == 0
  tab.click("Undo")
  expect text_of(tab, ".label") == "1 | 2 | 3 | 4 | 5 | 6 | 7 | 8"
}

test "called names are still clear at the narrowest width that shows them" {
  set_time_limit(5m)
  names = each(named(8, "Halide Bay "), named(12, "Fogmere "))
  tab = open_map(7, names)
  tab.click("Skip to the end")
  var numbers_at = 360, names_at = 616
  while names_at - numbers_at > 1 {
    width = (numbers_at + names_at) / 2
    tab.resize(width, 800)
    expect_clear_labels(tab, names.size)
    if tab.count(css(".key")) == 0 { names_at = width } else { numbers_at = width }
  }

  expect 360 < numbers_at and names_at < 616
}
