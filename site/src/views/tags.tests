import test_tabs { css }
import ../rules/fixtures { sample_tags, weighted_sample }
import ../rules/work { Work }
import ./visit { click_label, open_north_and_south, open_sample, save_elsewhere, tagged, text_of }

with test_tabs

test "a first visit tags eight calls, ahead of the count too, whichever race is watched" {
  set_time_limit(2m)
  tab = open_sample()
  expect text_of(tab, ".clock") == "11:00 pm" and tagged(tab) == sample_tags
  expect tab.texts(css(".tag.cyan")) == List.filled(3, "Called for Indigo")
  expect tab.texts(css(".tag.amber")) == List.filled(5, "Called for Marigold")
  click_label(tab, "Grainford")
  expect text_of(tab, ".race") == "Grainford only" and tagged(tab) == sample_tags
}

test "a tag follows a move, and Undo puts it back" {
  set_time_limit(2m)
  tab = open_sample()
  tab.press_in("Move Latent Moor town", "space")
  tab.press("left")
  tab.press("space")
  expect tagged(tab) == ["8:30 pm, Latent Moor, Country, Called for Indigo"] + sample_tags[1..]
  tab.click("Undo")
  expect tagged(tab) == sample_tags
}

test "in the reversed sample, the election is certain on a batch that calls no district" {
  set_time_limit(2m)
  tab = open_sample()
  tab.click("Reverse")
  frames = tagged(tab)
  expect frames.size == 9 and frames[0] == "9:30 pm, Fixmouth, Town, Called for Marigold"
  expect frames.has("1:00 am, Fogmere, Town, Certain")
  expect frames.has("1:15 am, Fogmere, Country, Called for Indigo")
}

test "a change to Most seats moves Certain, and no district's tag" {
  set_time_limit(2m)
  tab = open_sample()
  save_elsewhere(tab, Work { election: weighted_sample() })
  var expected = sample_tags
  expected[2] = "12:30 am, Fogmere, Mail, Called for Indigo, Certain"
  expected[5] = "1:30 am, Fixmouth, Mail, Called for Marigold"
  expect tagged(tab) == expected
}

test "a tied district's last batch says Tied" {
  expect tagged(open_north_and_south(20)) == [
    "8:15 pm, North, Town, Called for Ann",
    "8:30 pm, South, Town, Certain",
    "8:45 pm, South, Town, Tied",
  ]
}

test "a tied election is Certain too" {
  expect tagged(open_north_and_south(21))
    == ["8:15 pm, North, Town, Called for Ann", "8:45 pm, South, Town, Called for Cyd, Certain"]
}

test "a screen reader finds the tags in their batch's item, after its ballots" {
  set_time_limit(2m)
  tab = open_north_and_south(21)
  expect text_of(tab, ".film li:last-child :is(.votes, .tag)")
    == "0 to 21 | Called for Cyd | Certain"
  expect tab.name_of(css(".film li:last-child > button")) == "Move South town"
  expect tab.count(css(".tag[aria-hidden], [aria-hidden] .tag")) == 0
}
