// What the page's tests share: ways to open the page, to act on it and to read it.
import json
import test_tabs { BoundingBox, BrowserTab, TestColor, css, open_tab, role }
import ../rules/caller { Side }
import ../rules/election { Election, Votes }
import ../rules/fixtures { small_election, south_ending_with }
import ../rules/handout { Handout }
import ../rules/work { Work }

// Opening the page

// The frames are slowed, since a test's wait has to run each of them.
pub fn open_at(address: Str, browser: Str = "tab") -> BrowserTab {
  tab = open_tab(address, browser: browser)
  tab.set_frame_rate(5)
  tab
}

// A first visit, which opens the sample at 11:00 pm with nothing saved.
pub fn open_sample() -> BrowserTab { open_at("/") }

pub fn open_with(work: Work) -> BrowserTab {
  tab = open_sample()
  save_elsewhere(tab, work)
  tab.reload()
  tab
}

// Opens the small election, with two of its five batches counted.
pub fn open_small() -> BrowserTab { open_with(Work { election: small_election() }) }

// Ann takes North at once, and South is tied if Cyd has 20 in its last batch.
pub fn open_north_and_south(last_for_cyd: Votes) -> BrowserTab {
  open_with(Work { election: south_ending_with(0, last_for_cyd) })
}

// Links

pub fn link_to(election: Election, order: [Int], is_sealed: Bool = false) -> Text {
  "/#{Handout { election, order: copy order, is_sealed }.code()}"
}

pub fn link_from(tab: BrowserTab) -> Text {
  tab.click("Copy link")
  "/#{(tab.copied() else "").cut('#').1 else ""}"
}

// Storage and other tabs

const work_key = "darkroom"
const seal_key = "sealed"

// A tab hears of what another tab saves, unless the browser has frozen it.
pub type Hearing = heard | slept_through

// Where a change comes from.
pub type Source = this_tab | other_tab(Hearing)

pub fn each_hearing() -> Hearing { each(Hearing.heard, Hearing.slept_through) }

pub fn each_source() -> Source {
  each(Source.this_tab, Source.other_tab(:heard), Source.other_tab(:slept_through))
}

// Another tab saves this work.
pub fn save_elsewhere(tab: BrowserTab, work: Work, hearing: Hearing = :heard) {
  tab.store(:local, work_key, json.encode(work), is_heard: hearing == :heard)
}

// Another tab switches No peeking on or off.
pub fn seal_elsewhere(tab: BrowserTab, is_sealed: Bool, hearing: Hearing = :heard) {
  tab.store(:local, seal_key, json.encode(is_sealed), is_heard: hearing == :heard)
}

pub fn saved_text(tab: BrowserTab) -> Text? { tab.stored(:local, work_key) }
pub fn has_saved(tab: BrowserTab, work: Work) -> Bool { saved_text(tab) == json.encode(work) }

// The count and the map

// Moves the slider, and checks the clock if its time is given.
pub fn go_to(tab: BrowserTab, moment: Int, clock: Str? = none) {
  tab.type("Time of night", "{moment}")
  if clock is some(time) { expect text_of(tab, ".clock") == time }
}

pub fn click_label(tab: BrowserTab, district: Str) { tab.click(css(".label", text: district)) }

// The teacher's form

pub const invent_button = role(:button, "Invent an election")

// In the sample's form, this is the field for Marigold's town ballots in Halide Bay.
pub const halide_bay_town = "District 1 batch 1 orange ballots"

// While a batch is sealed, this brings a question first.
pub fn open_editor(tab: BrowserTab) { tab.click(invent_button) }

pub fn fill_batch(tab: BrowserTab, title: Str, amber: Str, cyan: Str) {
  tab.type("{title} orange ballots", amber)
  tab.type("{title} blue ballots", cyan)
}

// Changes one field of the election, even if it's sealed.
pub fn recast(tab: BrowserTab, field: Str, entry: Str) {
  open_editor(tab)
  if tab.count(css(".split.sealed")) > 0 { tab.click("Show them") }
  tab.type(field, entry)
  tab.click("Cast these ballots")
}

// Reading the page

pub fn text_of(tab: BrowserTab, selector: Str) -> Text { tab.texts(css(selector)).join(" | ") }
pub fn tallies(tab: BrowserTab) -> Text { text_of(tab, ".tallies dd") }
pub fn seat_tallies(tab: BrowserTab) -> Text { text_of(tab, ".seats dd") }

// The color at a point that's given in fractions of a canvas's width and height.
pub fn color_in(tab: BrowserTab, canvas: Str, across: F64, down: F64) -> TestColor {
  box = tab.bounding_box(css(canvas))
  tab.color_at(css(canvas), across * box.width, down * box.height)
}

pub fn is_within(box: BoundingBox, frame: BoundingBox) -> Bool {
  frame.x <= box.x
    and box.x + box.width <= frame.x + frame.width
    and frame.y <= box.y
    and box.y + box.height <= frame.y + frame.height
}

// Looks at the first print, once it has stopped swaying.
pub fn expect_readable_print(tab: BrowserTab, election: Election) {
  print = ".line li:first-child"
  caption = tab.bounding_box(css("{print} figcaption"))
  expect not caption.overlaps(tab.bounding_box(css("{print} .peg")))
  expect is_within(caption, tab.bounding_box(css("{print} .print")))
  expect not tab.overflows_horizontally(css("html, .figures, .figures *"))

  for side in Side.all {
    expect text_of(tab, "{print} .candidate.{side.name}") == election.candidate(side)
    name = tab.bounding_box(css("{print} .candidate.{side.name}"))
    figures = tab.bounding_boxes(css("{print} dd.{side.name}"))
    expect figures.size >= 2
    for figure in figures {
      // A print hangs at a tilt, which moves an edge by a pixel or two.
      expect name.y + name.height < figure.y + 3.0
      expect (name.x + name.width - (figure.x + figure.width)).abs() < 3.0
    }
  }
}

pub fn hue(color: TestColor) -> Text {
  if color.b > color.r { "cyan" } else if color.r > color.b + 55 { "amber" } else { "paper" }
}

// Names the batches on the film by Ann's ballots in them.
pub fn film(tab: BrowserTab) -> Text { tab.texts(css(".votes .amber")).join(" ") }

// The button is found by its place, since its name changes.
pub fn next_call_button() -> Text { css(`.transport [aria-label="Next batch"] + button`) }

// Presses Next call until it's disabled. Each time, its name and tip have to say where it will go.
pub fn stops(tab: BrowserTab) -> List<Text> {
  var times = List<Text>()
  while not tab.is_disabled(next_call_button()) {
    name = tab.name_of(next_call_button())
    expect tab.attribute(next_call_button(), "data-tip") == name
    tab.click(next_call_button())
    time = text_of(tab, ".clock")
    expect name == if tab.is_checked("No peeking") { "Next call" } else { "Next call, at {time}" }
    expect not times.has(time)
    times.push(time)
  }

  expect tab.name_of(next_call_button()) == "No calls left"
  times
}

// Each frame that has tags, as its time, district, kind and tags.
pub fn tagged(tab: BrowserTab) -> List<Text> {
  times = tab.texts(css(".frame .due"))
  tab.texts(css(".frame:has(.tag) .due")).map(time => {
    position = times.find(time) else panic("a tagged frame is a frame")
    tab.texts(css(".film li:nth-child({position + 1}) :is(.due, strong, .kind, .tag)")).join(", ")
  })
}
