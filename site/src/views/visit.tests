import json
import test_tabs { BoundingBox, BrowserTab, TestColor, css, open_tab }
import ../rules/election { Election }
import ../rules/fixtures { small_election }
import ../rules/handout { Handout }
import ../rules/work { Work }

pub fn open_with(work: Work) -> BrowserTab {
  tab = open_tab("/")
  tab.set_frame_rate(5)
  tab.store(:local, "darkroom", json.encode(work))
  tab.reload()
  tab
}

// Opens the small election, with two of its five batches counted.
pub fn open_small() -> BrowserTab { open_with(Work { election: small_election() }) }

// A first visit, which opens the sample at 11:00 pm with nothing saved.
pub fn open_sample() -> BrowserTab {
  tab = open_tab("/")
  tab.set_frame_rate(5)
  tab
}

pub fn link_to(election: Election, order: [Int], is_sealed: Bool = false) -> Text {
  "/#{Handout { election, order: copy order, is_sealed }.code()}"
}

pub fn text_of(tab: BrowserTab, selector: Str) -> Text { tab.texts(css(selector)).join(" | ") }
pub fn tallies(tab: BrowserTab) -> Text { text_of(tab, ".tallies dd") }

// The color at a point that's given in fractions of a canvas's width and height.
pub fn color_in(tab: BrowserTab, canvas: Str, across: F64, down: F64) -> TestColor {
  box = tab.bounding_box(css(canvas))
  tab.color_at(css(canvas), across * box.width, down * box.height)
}

pub fn is_within(box: BoundingBox, frame: BoundingBox) -> Bool {
  frame.x <= box.x
    and box.x + box.width <= frame.x + frame.width
    and frame.y <= box.y
    and box.y + box.height <= frame.y + frame.height
}

pub fn hue(color: TestColor) -> Text {
  if color.b > color.r { "cyan" } else if color.r > color.b + 55 { "amber" } else { "paper" }
}

// Names the batches on the film by Ann's ballots in them.
pub fn film(tab: BrowserTab) -> Text { tab.texts(css(".frame .amber")).join(" ") }
