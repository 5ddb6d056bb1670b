import test_tabs { BrowserTab, css, role }
import ../rules/election { Batch, Election, Votes }
import ../rules/fixtures { small_election }
import ../rules/sample { sample }
import ../rules/work { Work }
import ./visit { film, go_to, is_within, open_sample, open_small, open_with, tallies, text_of }

with test_tabs

test "each frame describes its batch" {
  tab = open_small()
  expect text_of(tab, ".frame strong") == "South | North | North | South | North"
  expect text_of(tab, ".frame .kind") == "Country | Country | Town | Mail | Mail"
  expect film(tab) == "10 20 160 70 10"
  expect text_of(tab, ".votes .cyan") == "110 | 60 | 40 | 10 | 10"
  expect text_of(tab, ".counted .due") == "8:15 pm | 8:30 pm"
  bar = tab.attribute(css(".film li:nth-child(3) .split span"), "style") else ""
  expect bar.contains("80%")
}

test "dragging a batch changes the lead but not the result" {
  tab = open_small()
  tab.resize(1366, 1000)
  tab.drag(css(".film li:nth-child(3) strong"), css(".film li:nth-child(1) strong"))
  expect film(tab) == "160 10 20 70 10"
  expect tallies(tab) == "170 | 150 | 180"
  tab.click("Skip to the end")
  expect tallies(tab) == "270 | 230 | 0"
}

test "the keys move a batch, and Escape leaves it where it was" {
  tab = open_small()
  for (last_key, order) in [("escape", "10 20 160 70 10"), ("space", "20 10 160 70 10")] {
    tab.press_in(css(".film li:nth-child(1) button"), "space")
    tab.press("right")
    tab.press(last_key)
    expect film(tab) == order
  }
}

test "every ready-made order does what it says, and ends the same" {
  set_time_limit(2m)
  tab = open_small()
  tab.click("Skip to the end")
  for (recipe, order) in [
    ("Country, town, then mail", "20 10 160 10 70"),
    ("Town, country, then mail", "160 20 10 10 70"),
    ("Mail, town, then country", "10 70 160 20 10"),
    ("Smallest batches first", "10 20 70 10 160"),
    ("One district at a time", "10 20 160 70 10"),
  ] {
    tab.click("Sort")
    tab.click(role(:menuitem, recipe))
    expect film(tab) == order and tallies(tab) == "270 | 230 | 0"
  }

  tab.click("Shuffle")
  expect film(tab) != "10 20 160 70 10" and tallies(tab) == "270 | 230 | 0"
}

test "one district at a time takes the sample's districts in turn, each with its smallest batch first" {
  set_time_limit(2m)
  tab = open_sample()
  tab.click("Sort")
  tab.click(role(:menuitem, "One district at a time"))
  expect text_of(tab, ".film li:nth-child(-n + 9) :is(strong, .kind)")
    == [
      "Halide Bay | Mail | Halide Bay | Country | Halide Bay | Town",
      "Shutterby | Mail | Shutterby | Town | Shutterby | Country",
      "Latent Moor | Mail | Latent Moor | Town | Latent Moor | Country",
    ].join(" | ")
  go_to(tab, 9)
  expect text_of(tab, ".clock") == "10:15 pm" and tallies(tab) == "8,069 | 9,419 | 38,576"
}

test "the film shows the end of a long district name" {
  election = Election {
    ..small_election(),
    districts: ["Springfield Ward 1", "Springfield Ward 2"],
  }

  tab = open_with(Work { election })
  expect not tab.overflows_horizontally(css(".frame strong"))
}

// Each frame's counts are whole, inside it and clear of its tags, and can't be read as one number.
fn expect_readable_counts(tab: BrowserTab) {
  frames = tab.bounding_boxes(css(".frame"))
  ambers = tab.bounding_boxes(css(".votes .amber"))
  cyans = tab.bounding_boxes(css(".votes .cyan"))
  tag_boxes = tab.bounding_boxes(css(".tag"))

  // The counts are typed, so a comma is as wide as a digit.
  digit = ambers[0].width / F64(tab.texts(css(".votes .amber"))[0].size)
  for at, frame in frames {
    (amber, cyan) = (ambers[at], cyans[at])
    is_below = cyan.y >= amber.y + amber.height
    expect is_below or cyan.x - (amber.x + amber.width) >= digit
    for count in [amber, cyan] {
      expect is_within(count, frame) and not tag_boxes.any(tag => tag.overlaps(count))
    }
  }

  expect not tab.overflows_horizontally(css("html, .votes, .votes .amber, .votes .cyan"))
}

test "595,129 and 850,713 don't run together" {
  set_time_limit(2m)
  batches = sample.batches.map(batch => Batch { ..batch, amber: 595_129, cyan: 850_713 })
  tab = open_with(Work { election: Election { ..sample, batches } })
  expect tab.texts(css(".votes")) == List.filled(24, "595,129 to 850,713")
  for width in [360, 375, 390, 720, 960, 1280] {
    tab.resize(width, 800)
    expect_readable_counts(tab)
  }
}

test "counts of any length can be told apart, at any width" {
  set_time_limit(5m)
  lengths: List<Votes> = [8, 88, 888, 8_888, 88_888, 888_888]
  batches = List.filled_by(36, id => {
    Batch { id, district: id / 6, kind: :town, amber: lengths[id / 6], cyan: lengths[id % 6] }
  })

  tab = open_with(Work { election: Election { ..sample, batches } })

  // These narrow windows take a frame through all the widths that it can have.
  for width in 360..=530 by 5 {
    tab.resize(width, 800)
    expect_readable_counts(tab)
  }

  for width in 600..=1920 by 120 {
    tab.resize(width, 800)
    expect_readable_counts(tab)
  }
}
