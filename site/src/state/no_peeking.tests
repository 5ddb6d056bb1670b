// All the tests of No peeking, under a heading for each of its rules.
import random
import test_tabs { BoundingBox, BrowserTab, TestColor, css, open_tab, wait }
import ../picture/shapes { Point }
import ../rules/caller { Side }
import ../rules/election { Batch, Election, Race }
import ../rules/fixtures {
  late_calls, sample_reversed, sample_tags, small_election, south_ending_with, weighted_sample,
}
import ../rules/invent { invent }
import ../rules/recipes { Recipe }
import ../rules/sample { sample }
import ../rules/work { Print, Work }
import ../views/visit {
  Hearing, click_label, each_source, fill_batch, film, go_to, halide_bay_town, invent_button,
  link_from, link_to, next_call_button, open_editor, open_sample, open_small, open_with, recast,
  save_elsewhere, seal_elsewhere, seat_tallies, stops, tagged, tallies, text_of,
}

with test_tabs

// The page looks the same however the uncounted ballots were cast

// The same night, with every ballot that's uncounted at this moment cast for one side.
fn swept_by(side: Side, work: Work, moment: Size) -> Work {
  night = work.night(work.order)
  batches = night.cast.map(batch => {
    if night.order[..moment].has(batch) { return batch }
    amber = if side == :amber { batch.size() } else { 0 }
    Batch { ..batch, amber, cyan: batch.size() - amber }
  })

  Work {
    election: Election { ..work.election, batches },
    order: work.order,
    prints: [Print { id: 1, title: "Hung", order: [] }],
  }
}

// Points on a canvas are given in fractions of its width and height.
const grid = List.filled_by(36, at => Point { x: F64(at % 6 + 1) / 7.0, y: F64(at / 6 + 1) / 7.0 })

// A grid would miss the chart's dotted line, so these run along it for more than one dot and gap.
fn on_dotted_line(work: Work, race: Race) -> List<Point> {
  (night, scoring) = (work.night(work.order), work.election.scoring(race))
  ends = [night.end(), night.end() - 1].map(moment => {
    count = night.standing(scoring, moment)
    scale = if scoring is :seats(_) { count.total() } else { count.amber + count.cyan }
    Point { x: F64(moment) / F64(night.end()), y: F64(scale + count.lead(:cyan)) / F64(2 * scale) }
  })

  // A line along the canvas's very edge is read just inside it.
  List.filled_by(8, step => {
    point = ends[0].toward(ends[1], (0.01 + 0.002 * F64(step)) * F64(night.end()))
    Point { ..point, y: min(point.y, 0.999) }
  })
}

fn colors(tab: BrowserTab, canvas: Str, points: [Point]) -> List<TestColor> {
  box = tab.bounding_box(css(canvas))
  points.map(point => tab.color_at(css(canvas), point.x * box.width, point.y * box.height))
}

data Sight {
  words: Text,
  next_call_tip: Text?,
  // Where each candidate's color is used, and the film's bars, frames and tags.
  marks: List<List<BoundingBox>>,
  map: List<TestColor>,
  band: List<TestColor>,
  dots: List<TestColor>,
}

fn look(tab: BrowserTab, dots: [Point]) -> Sight {
  Sight {
    words: tab.screen(),
    next_call_tip: tab.attribute(next_call_button(), "data-tip"),
    marks: [".amber", ".cyan", ".split, .split *", ".frame, .tag"].map(
      mark => tab.bounding_boxes(css(mark))
    ),
    map: colors(tab, "#map", grid),
    band: colors(tab, ".scoreboard canvas", grid),
    dots: colors(tab, ".scoreboard canvas", dots),
  }
}

// Watches the whole election, and then each of these districts.
fn expect_no_spoilers(work: Work, moment: Size, districts: [Size]) {
  worlds = Side.all.map(side => swept_by(side, work, moment))
  races = [Race.overall] + districts.map(district => Race.district(district))
  var sealed = Map<(Side, Race), Sight>(), open = Map<(Side, Race), (Text, List<TestColor>)>()
  for side in Side.all {
    tab = open_with(worlds[Int(side)])
    go_to(tab, moment)
    wait(2s)
    for race in races {
      if race is :district(at) { click_label(tab, work.election.districts[at]) }
      dots = worlds.flat_map(world => on_dotted_line(world, race))
      open[(side, race)] = (tab.screen(), colors(tab, ".scoreboard canvas", dots))
      tab.click("No peeking")
      sealed[(side, race)] = look(tab, dots)
      tab.click("No peeking")
    }

    tab.close()
  }

  for race in races {
    expect sealed[(:amber, race)] == sealed[(:cyan, race)]

    // Without the seal they differ, so the test is looking in the right places.
    (one, other) = (open[(:amber, race)], open[(:cyan, race)])
    expect one.0 != other.0
    expect (one.1 != other.1) == (work.night(work.order).returns(race, moment).uncounted > 0)
  }
}

test "no moment of a sealed night gives anything away, whichever race is watched" {
  set_time_limit(5m)
  work = Work { election: small_election(), order: [2, 1, 5, 3, 4] }
  expect_no_spoilers(work, each(0..5), [0, 1])
}

test "a larger sealed night gives nothing away about the batch that's due next" {
  set_time_limit(5m)
  (seed, recipe, moment) =
    each((1, Recipe.by_district, 4), (2, Recipe.mail_first, 9), (3, Recipe.smallest_first, 14))
  election = invent(u16(seed))
  work = Work { election, order: recipe.order(election.batches) }
  expect_no_spoilers(work, moment, [work.night(work.order).order[moment].district])
}

test "a batch that's still surfacing gives nothing away about the rest" {
  set_time_limit(5m)
  work = Work { election: invent(1) }
  var films = List<List<List<TestColor>>>()
  for side in Side.all {
    tab = open_with(swept_by(side, work, 1))
    tab.click("No peeking")
    tab.click("Back to the start")
    tab.click("Next batch")
    films.push(List.filled_by(4, _ => {
      wait(200ms)
      colors(tab, "#map", grid)
    }))

    tab.click("No peeking")
    tab.close()
  }

  expect films[0] == films[1]
  expect films[0].first() != films[0].last()
}

test "a sealed night by seats gives nothing away, before its call or after it" {
  set_time_limit(5m)
  expect_no_spoilers(Work { election: weighted_sample() }, each(12, 18), [5])
}

test "a district that will be tied looks the same, while it's sealed, as one that will be won" {
  set_time_limit(5m)
  worlds = [south_ending_with(0, 20), south_ending_with(20, 0)].map(election => Work { election })
  dots = worlds.flat_map(world => on_dotted_line(world, :overall))
  var sights = List<List<Sight>>(), endings = List<Text>()
  for world in worlds {
    tab = open_with(world)
    tab.click("No peeking")
    sights.push(List.filled_by(3, moment => {
      go_to(tab, moment)
      wait(2s)
      look(tab, dots)
    }))

    tab.click("Next batch")
    endings.push(seat_tallies(tab))
    tab.click("No peeking")
    tab.close()
  }

  expect sights[0] == sights[1]
  expect endings == ["3 | 0 | 0 | 3", "6 | 0 | 0"]
}

test "with No peeking, a batch has its tags only once it's counted" {
  set_time_limit(2m)
  tab = open_sample()
  tab.click("No peeking")
  for (moment, shown) in [(12, 2), (17, 2), (18, 3), (21, 5), (22, 6), (24, 8), (0, 0)] {
    go_to(tab, moment)
    expect tagged(tab) == sample_tags[..shown]
  }

  tab.click("No peeking")
  expect tagged(tab) == sample_tags
}

test "with No peeking, Next call keeps its time to itself, and makes the same stops" {
  set_time_limit(2m)
  tab = open_sample()
  tab.click("No peeking")
  tab.click("Next call")
  expect text_of(tab, ".clock") == "12:30 am" and tab.count(css(".split.sealed")) == 6
  expect stops(tab) == late_calls[1..]
}

// The switch

test "the seal outlasts a reload, and lifts as the batches are counted" {
  tab = open_small()
  tab.click("No peeking")
  tab.reload()
  expect text_of(tab, ".headline") == "Nothing counted yet"
  go_to(tab, 2)
  expect text_of(tab, ".frame:not(.counted) .votes") == "200 sealed | 80 sealed | 20 sealed"
  expect not tab.is_visible("On the line")
  tab.click("Skip to the end")
  expect tab.is_visible("On the line")
}

test "switching No peeking off leaves the count where a reorder took it" {
  set_time_limit(2m)
  tab = open_small()
  tab.click("No peeking")
  tab.click("Reverse")
  tab.click("No peeking")
  expect count_of(tab) == "8:00 pm | 0 | 0 | 500"
}

// Reordering a sealed night

test "reversing a sealed night doesn't show the batches that were due last" {
  set_time_limit(2m)
  tab = open_small()
  tab.click("No peeking")
  tab.click("Reverse")
  expect tallies(tab) == "0 | 0 | 500" and tab.count(css(".split.sealed")) == 5
  tab.click("Undo")
  expect tallies(tab) == "30 | 170 | 300"
}

test "moving a batch takes a sealed count back only as far as it must" {
  set_time_limit(2m)
  (frame, votes) = each(
    (1, "20 10"),  // Both of these are counted.
    (2, "10"),     // A sealed batch comes second.
    (3, "10 20"),  // Both of these are sealed.
  )
  tab = open_small()
  tab.click("No peeking")
  tab.press_in(css(".film li:nth-child({frame}) button"), "space")
  tab.press("right")
  tab.press("space")
  expect film(tab) == votes
}

test "a reorder is no change of election" {
  set_time_limit(2m)
  tab = open_sample()
  tab.click("No peeking")
  always(
    () => text_of(tab, ".clock") == "11:00 pm",
    () => {
      tab.press_in("Move Latent Moor town", "space")
      tab.press("left")
      tab.press("space")
      tab.click("Undo")
    },
  )

  expect tab.is_enabled("Redo")
}

// A change of election shows no counted batch until someone counts it afresh

fn count_of(tab: BrowserTab) -> Text { "{text_of(tab, ".clock")} | {tallies(tab)}" }

test "Redo doesn't bring back the count of a sealed election" {
  set_time_limit(2m)
  tab = open_sample()
  tab.click("No peeking")
  recast(tab, halide_bay_town, "1")
  tab.click("Skip to the end")
  tab.click("Undo")
  expect count_of(tab) == "8:00 pm | 0 | 0 | 56,064"
  tab.click("Redo")
  expect count_of(tab) == "8:00 pm | 0 | 0 | 53,647"
  expect text_of(tab, ".headline") == "Nothing counted yet"
  expect tab.count(css(".split.sealed")) == 24
}

test "Redo doesn't show how sealed ballots end" {
  set_time_limit(2m)
  tab = open_small()
  tab.click("No peeking")
  open_editor(tab)
  tab.click("Show them")
  fill_batch(tab, "District 1 batch 1", "0", "200")
  tab.click("Cast these ballots")
  tab.click("Undo")
  tab.click("Skip to the end")
  tab.click("Redo")
  expect tallies(tab) == "0 | 0 | 500"

  // The switch itself never moves the count.
  tab.click("No peeking")
  expect tallies(tab) == "0 | 0 | 500"
  tab.click("Next batch")
  tab.click("Undo")
  tab.click("No peeking")
  expect tallies(tab) == "10 | 110 | 380"
}

test "without No peeking, Undo and Redo of an election keep the clock" {
  set_time_limit(2m)
  tab = open_sample()
  recast(tab, halide_bay_town, "1")
  tab.click("Skip to the end")
  tab.click("Undo")
  expect count_of(tab) == "2:00 am | 30,638 | 25,426 | 0"
  tab.click("Redo")
  expect count_of(tab) == "2:00 am | 28,221 | 25,426 | 0"
}

test "a sealed count starts from nothing when just the seats change" {
  set_time_limit(2m)
  tab = open_with(Work { election: Election { ..small_election(), seats: [1, 1] } })
  tab.click("No peeking")
  expect seat_tallies(tab) == "0 | 1 | 1"
  save_elsewhere(tab, Work { election: Election { ..small_election(), seats: [1, 2] } })
  expect seat_tallies(tab) == "0 | 0 | 3" and tallies(tab) == "0 | 0 | 500"
}

test "a sealed link to an election that a projector once counted doesn't show its result there" {
  set_time_limit(2m)
  projector = open_sample()
  projector.click("Skip to the end")
  desk = open_sample()
  open_editor(desk)
  desk.click("A surprise")
  desk.click("Cast these ballots")
  desk.click("No peeking")
  wait(100ms)
  expect text_of(projector, ".clock") == "8:00 pm"

  desk.visit(link_to(sample, [], is_sealed: true))
  always(
    () => not projector.has_text(css("body"), "30,638"),
    () => {
      desk.click("Open it")
      wait(1s)
    },
  )

  for tab in [projector, desk] {
    expect count_of(tab) == "8:00 pm | 0 | 0 | 56,064" and not tab.has_text(css("body"), "30,638")
  }
}

test "a count that's running doesn't run on into another sealed election" {
  set_time_limit(2m)
  tab = open_sample()
  tab.click("No peeking")
  recast(tab, halide_bay_town, "1")
  tab.click("Count")
  wait(2s)
  tab.click("Undo")
  wait(2s)
  expect count_of(tab) == "8:00 pm | 0 | 0 | 56,064"
  tab.click("Count")
  wait(1s)
  expect count_of(tab) == "8:15 pm | 512 | 1,894 | 53,658"
}

test "a sealed page shows no counted batch even as it opens" {
  set_time_limit(2m)
  tab = open_small()
  tab.click("No peeking")
  tab.click("Back to the start")
  always(() => tab.count(css(".frame.counted")) == 0, () => tab.reload())
  expect count_of(tab) == "8:00 pm | 0 | 0 | 500"
}

// The batches are the same, so only the election itself can tell the bookmark that it's stale.
fn small_by_seats() -> Work {
  Work { election: Election { ..small_election(), seats: [1, 2] } }
}

test "the form asks about a sealed election that came while a finished count slept" {
  set_time_limit(2m)
  tab = open_small()
  tab.click("No peeking")
  tab.click("Skip to the end")
  save_elsewhere(tab, small_by_seats(), hearing: :slept_through)
  open_editor(tab)
  expect tab.is_visible(question) and count_of(tab) == "8:00 pm | 0 | 0 | 500"
}

test "after a change of election, another tab's seal starts the count over, but this tab's doesn't" {
  set_time_limit(2m)
  tab = open_small()
  save_elsewhere(tab, small_by_seats())
  if each(true, false) {
    seal_elsewhere(tab, true)
    expect count_of(tab) == "8:00 pm | 0 | 0 | 500"
  } else {
    tab.click("No peeking")
    expect count_of(tab) == "8:30 pm | 30 | 170 | 300"
  }
}

type Swap = undo | form | link | elsewhere(hearing: Hearing, is_hidden: Bool)

const swaps_but_undo: List<Swap> = [
  :form, :link, :elsewhere(:heard, false), :elsewhere(:heard, true),
  :elsewhere(:slept_through, true),
]

// Swaps between two elections, so every second change brings one back.
fn swap_election(tab: BrowserTab, swap: Swap, is_sealed_too: Bool) {
  place = if text_of(tab, ".race") == "Twoshire" { "Elsewhere" } else { "Twoshire" }
  election = Election { ..small_election(), place }
  match swap {
    :link => {
      tab.visit(link_to(election, [], is_sealed: is_sealed_too))
      tab.click("Open it")
    }
    :form => {
      if is_sealed_too and not tab.is_checked("No peeking") { tab.click("No peeking") }
      recast(tab, "Place", place)
    }
    :undo => {
      if is_sealed_too and not tab.is_checked("No peeking") { tab.click("No peeking") }
      tab.click(if tab.is_enabled("Redo") { "Redo" } else { "Undo" })
    }
    :elsewhere(hearing, is_hidden) => {
      if is_hidden { tab.hide() }
      if is_sealed_too { seal_elsewhere(tab, true, hearing: hearing) }
      save_elsewhere(tab, Work { election }, hearing: hearing)
      if is_hidden { tab.show() }
    }
  }

  expect text_of(tab, ".race") == place
}

test "a sealed change of election starts from nothing, whatever was counted or changed before" {
  set_time_limit(5m)
  var rng = random.new(each(1, 2, 3))
  tab = open_small()
  for _ in 0..20 {
    // The count is left alone, moved or set running, and the seal is left alone or lifted.
    match rng.below(4) {
      0 => go_to(tab, 1 + rng.below(5))
      1 => tab.click(css(".transport .primary"))
      else => {}
    }

    if rng.below(4) == 0 { seal_elsewhere(tab, false) }

    has_history = tab.is_enabled("Undo") or tab.is_enabled("Redo")
    swap = if has_history and rng.below(2) == 0 {
      Swap.undo
    } else {
      swaps_but_undo[rng.below(swaps_but_undo.size)]
    }

    swap_election(tab, swap, rng.below(2) == 0)
    if tab.is_checked("No peeking") {
      always(() => count_of(tab) == "8:00 pm | 0 | 0 | 500", () => wait(1s))
    }
  }
}

// The teacher's form

const question = "Show the sealed ballots?"

test "the teacher's form asks before it shows sealed ballots" {
  set_time_limit(2m)
  tab = open_sample()
  tab.click("No peeking")
  open_editor(tab)
  expect tab.is_visible(question) and not tab.has_text(css("body"), "30,638")
  tab.click("Keep them sealed")
  expect tab.count(css(".editor")) == 0 and tallies(tab) == "9,938 | 15,875 | 30,251"

  open_editor(tab)
  tab.click("Show them")
  expect text_of(tab, ".totals") == "Every night will end 30,638 to 25,426"
  expect tab.has_text(css("body"), "30,638")
  tab.click("Cancel")
  expect tab.is_checked("No peeking") and text_of(tab, ".clock") == "11:00 pm"
  expect tab.count(css(".split.sealed")) == 12

  tab.click("Skip to the end")
  open_editor(tab)
  expect not tab.is_visible(question) and tab.count(css(".editor")) == 1
}

test "the form opens unasked just when no batch is sealed, at any moment and however it was sealed" {
  set_time_limit(5m)
  sealed_by = if each(true, false) { some(each_source()) } else { none }
  tab = open_small()
  for moment in 0..=5 {
    seal_elsewhere(tab, false)
    go_to(tab, moment)
    count = tallies(tab)
    match sealed_by {
      none => {}
      some(:this_tab) => tab.click("No peeking")
      some(:other_tab(hearing)) => seal_elsewhere(tab, true, hearing: hearing)
    }

    open_editor(tab)
    if sealed_by is not none and moment < 5 {
      expect tab.is_visible(question) and tab.count(css(".editor")) == 0
      tab.press("escape")
      expect not tab.is_visible(question) and tab.count(css(".editor")) == 0
      open_editor(tab)
      tab.click("Show them")
    }

    expect text_of(tab, ".totals") == "Every night will end 270 to 230"
    tab.click("Cancel")
    expect tab.is_focused(invent_button)
    expect tallies(tab) == count and tab.is_checked("No peeking") == (sealed_by is not none)
  }
}

// Links

test "a sealed link isn't spoiled by a tab that was already open" {
  set_time_limit(2m)
  teacher = open_small()
  teacher.click("No peeking")
  old_tab = open_tab("/", browser: "student")
  _ = open_tab(link_from(teacher), browser: "student")
  wait(100ms)
  expect text_of(old_tab, ".race, .headline") == "Twoshire | Nothing counted yet"
  old_tab.click("Next batch")
  expect tallies(old_tab) == "10 | 110 | 380"
}

test "a sealed link isn't spoiled by a tab that slept while it was opened" {
  set_time_limit(2m)
  tab = open_tab("/")
  save_elsewhere(tab, Work { election: small_election() }, hearing: :slept_through)
  seal_elsewhere(tab, true, hearing: :slept_through)
  tab.click("Reverse")
  expect text_of(tab, ".race, .headline") == "Twoshire | Nothing counted yet"
}

test "a student's unsealed link leaves the teacher's screen sealed" {
  set_time_limit(2m)
  tab = open_sample()
  tab.click("No peeking")
  tab.visit(link_to(sample, sample_reversed()))
  for is_reloaded in [false, true] {
    if is_reloaded { tab.reload() }
    expect tab.is_checked("No peeking") and text_of(tab, ".clock") == "8:00 pm"
    expect tallies(tab) == "0 | 0 | 56,064" and tab.count(css(".split.sealed")) == 24
    expect not tab.is_visible("On the line") and not tab.is_visible("Trick shots")
  }

  tab.click("Skip to the end")
  expect tab.is_visible("On the line") and tab.is_visible("Trick shots")
  expect film(tab).starts_with("1,148 1,195 ")
}

test "an unsealed link to another election opens sealed, in every tab" {
  set_time_limit(2m)
  tab = open_with(Work { election: Election { ..small_election(), place: "Mine" } })
  other = open_tab("/")
  tab.click("No peeking")
  tab.visit(link_to(small_election(), []))
  tab.click("Open it")
  wait(100ms)
  for seen in [tab, other] {
    expect seen.is_checked("No peeking") and tallies(seen) == "0 | 0 | 500"
    expect text_of(seen, ".race, .headline") == "Twoshire | Nothing counted yet"
  }
}

test "after a link, No peeking is on if it was on here or in the link" {
  set_time_limit(2m)
  (was_sealed, has_seal) = (each(false, true), each(false, true))
  tab = open_small()
  if was_sealed { tab.click("No peeking") }
  tab.visit(link_to(small_election(), [], is_sealed: has_seal))
  expect tab.is_checked("No peeking") == (was_sealed or has_seal)
  expect tallies(tab) == "0 | 0 | 500"
}
