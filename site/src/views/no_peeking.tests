// With No peeking on, the page has to look the same however the uncounted ballots were cast.
import test_tabs { BoundingBox, BrowserTab, TestColor, css, wait }
import ../picture/shapes { Point }
import ../rules/caller { Side }
import ../rules/election { Batch, Election, Race }
import ../rules/fixtures { small_election, south_ending_with, weighted_sample }
import ../rules/invent { invent }
import ../rules/night { Night }
import ../rules/recipes { Recipe }
import ../rules/work { Print, Work }
import ./visit {
  click_label, film, go_to, next_call_button, open_small, open_with, save_elsewhere, seat_tallies,
  tallies,
}

with test_tabs

// The same night, with every ballot that's uncounted at this moment cast for one side.
fn swept_by(side: Side, work: Work, moment: Size) -> Work {
  night = work.night(work.order)
  batches = night.cast.map(batch => {
    if night.order[..moment].has(batch) { return batch }
    amber = if side == :amber { batch.size() } else { 0 }
    Batch { ..batch, amber, cyan: batch.size() - amber }
  })

  Work {
    election: Election { ..work.election, batches },
    order: work.order,
    prints: [Print { id: 1, title: "Hung", order: [] }],
  }
}

// Points on a canvas are given in fractions of its width and height.
const grid = List.filled_by(36, at => Point { x: F64(at % 6 + 1) / 7.0, y: F64(at / 6 + 1) / 7.0 })

// A grid would miss the chart's dotted line, so these run along it for more than one dot and gap.
fn on_dotted_line(work: Work, race: Race) -> List<Point> {
  (night, scoring) = (work.night(work.order), work.election.scoring(race))
  ends = [night.end(), night.end() - 1].map(moment => {
    count = night.standing(scoring, moment)
    scale = if scoring is :seats(_) { count.total() } else { count.amber + count.cyan }
    Point { x: F64(moment) / F64(night.end()), y: F64(scale + count.lead(:cyan)) / F64(2 * scale) }
  })

  // A line along the canvas's very edge is read just inside it.
  List.filled_by(8, step => {
    point = ends[0].toward(ends[1], (0.01 + 0.002 * F64(step)) * F64(night.end()))
    Point { ..point, y: min(point.y, 0.999) }
  })
}

fn colors(tab: BrowserTab, canvas: Str, points: [Point]) -> List<TestColor> {
  box = tab.bounding_box(css(canvas))
  points.map(point => tab.color_at(css(canvas), point.x * box.width, point.y * box.height))
}

data Sight {
  words: Text,
  next_call_tip: Text?,
  // Where each candidate's color is used, and the film's bars, frames and tags.
  marks: List<List<BoundingBox>>,
  map: List<TestColor>,
  band: List<TestColor>,
  dots: List<TestColor>,
}

fn look(tab: BrowserTab, dots: [Point]) -> Sight {
  Sight {
    words: tab.screen(),
    next_call_tip: tab.attribute(next_call_button(), "data-tip"),
    marks: [".amber", ".cyan", ".split, .split *", ".frame, .tag"].map(
      mark => tab.bounding_boxes(css(mark))
    ),
    map: colors(tab, "#map", grid),
    band: colors(tab, ".scoreboard canvas", grid),
    dots: colors(tab, ".scoreboard canvas", dots),
  }
}

// Watches the whole election, and then each of these districts.
fn expect_no_spoilers(work: Work, moment: Size, districts: [Size]) {
  worlds = Side.all.map(side => swept_by(side, work, moment))
  races = [Race.overall] + districts.map(district => Race.district(district))
  var sealed = Map<(Side, Race), Sight>(), open = Map<(Side, Race), (Text, List<TestColor>)>()
  for side in Side.all {
    tab = open_with(worlds[Int(side)])
    go_to(tab, moment)
    wait(2s)
    for race in races {
      if race is :district(at) { click_label(tab, work.election.districts[at]) }
      dots = worlds.flat_map(world => on_dotted_line(world, race))
      open[(side, race)] = (tab.screen(), colors(tab, ".scoreboard canvas", dots))
      tab.click("No peeking")
      sealed[(side, race)] = look(tab, dots)
      tab.click("No peeking")
    }

    tab.close()
  }

  for race in races {
    expect sealed[(:amber, race)] == sealed[(:cyan, race)]

    // Without the seal they differ, so the test is looking in the right places.
    (one, other) = (open[(:amber, race)], open[(:cyan, race)])
    expect one.0 != other.0
    expect (one.1 != other.1) == (work.night(work.order).returns(race, moment).uncounted > 0)
  }
}

test "no moment of a sealed night gives anything away, whichever race is watched" {
  set_time_limit(5m)
  work = Work { election: small_election(), order: [2, 1, 5, 3, 4] }
  expect_no_spoilers(work, each(0..5), [0, 1])
}

test "a larger sealed night gives nothing away about the batch that's due next" {
  set_time_limit(5m)
  (seed, recipe, moment) =
    each((1, Recipe.by_district, 4), (2, Recipe.mail_first, 9), (3, Recipe.smallest_first, 14))
  election = invent(u16(seed))
  work = Work { election, order: recipe.order(election.batches) }
  expect_no_spoilers(work, moment, [work.night(work.order).order[moment].district])
}

test "reversing a sealed night doesn't show the batches that were due last" {
  set_time_limit(2m)
  tab = open_small()
  tab.click("No peeking")
  tab.click("Reverse")
  expect tallies(tab) == "0 | 0 | 500" and tab.count(css(".split.sealed")) == 5
  tab.click("Undo")
  expect tallies(tab) == "30 | 170 | 300"
}

test "moving a batch takes a sealed count back only as far as it must" {
  set_time_limit(2m)
  (frame, votes) = each(
    (1, "20 10"),  // Both of these are counted.
    (2, "10"),     // A sealed batch comes second.
    (3, "10 20"),  // Both of these are sealed.
  )
  tab = open_small()
  tab.click("No peeking")
  tab.press_in(css(".film li:nth-child({frame}) button"), "space")
  tab.press("right")
  tab.press("space")
  expect film(tab) == votes
}

test "a batch that's still surfacing gives nothing away about the rest" {
  set_time_limit(5m)
  work = Work { election: invent(1) }
  var films = List<List<List<TestColor>>>()
  for side in Side.all {
    tab = open_with(swept_by(side, work, 1))
    tab.click("No peeking")
    tab.click("Back to the start")
    tab.click("Next batch")
    films.push(List.filled_by(4, _ => {
      wait(200ms)
      colors(tab, "#map", grid)
    }))

    tab.click("No peeking")
    tab.close()
  }

  expect films[0] == films[1]
  expect films[0].first() != films[0].last()
}

test "a sealed night by seats gives nothing away, before its call or after it" {
  set_time_limit(5m)
  expect_no_spoilers(Work { election: weighted_sample() }, each(12, 18), [5])
}

test "a district that will be tied looks the same, while it's sealed, as one that will be won" {
  set_time_limit(5m)
  worlds = [south_ending_with(0, 20), south_ending_with(20, 0)].map(election => Work { election })
  dots = worlds.flat_map(world => on_dotted_line(world, :overall))
  var sights = List<List<Sight>>(), endings = List<Text>()
  for world in worlds {
    tab = open_with(world)
    tab.click("No peeking")
    sights.push(List.filled_by(3, moment => {
      go_to(tab, moment)
      wait(2s)
      look(tab, dots)
    }))

    tab.click("Next batch")
    endings.push(seat_tallies(tab))
    tab.click("No peeking")
    tab.close()
  }

  expect sights[0] == sights[1]
  expect endings == ["3 | 0 | 0 | 3", "6 | 0 | 0"]
}

test "a sealed count starts from nothing when just the seats change" {
  set_time_limit(2m)
  tab = open_with(Work { election: Election { ..small_election(), seats: [1, 1] } })
  tab.click("No peeking")
  expect seat_tallies(tab) == "0 | 1 | 1"
  save_elsewhere(tab, Work { election: Election { ..small_election(), seats: [1, 2] } })
  expect seat_tallies(tab) == "0 | 0 | 3" and tallies(tab) == "0 | 0 | 500"
}
