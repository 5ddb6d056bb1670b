// Taking hold of a batch, and seeing it while it's held. The film's styles lie over Sortable's own,
// so these go by what's on the screen.
import test_tabs { BoundingBox, BrowserTab, css, wait }
import ../picture/shapes { Point }
import ./visit { film, is_within, open_sample, tallies }

with test_tabs

const held = css(".film > .lifted")

fn nth_frame(place: Int) -> Text { css(".film > li:nth-child({place})") }

fn scrolled(tab: BrowserTab) -> F64 { -tab.bounding_box(css("html")).y }

fn scroll(tab: BrowserTab, over: Str, distance: F64) {
  before = scrolled(tab)
  tab.scroll_by(over, 0.0, distance)
  wait(1s)
  expect scrolled(tab) == before + distance
}

fn open_scrolled(distance: F64) -> BrowserTab {
  tab = open_sample()
  tab.resize(1280, 900)
  scroll(tab, css("h1"), distance)
  tab
}

fn middle(box: BoundingBox) -> Point {
  Point { x: box.x + box.width / 2.0, y: box.y + box.height / 2.0 }
}

// Points are in the window, which the page scrolls under.
fn point_to(tab: BrowserTab, point: Point) {
  page = tab.bounding_box(css("html"))
  tab.point_at(css("html"), point.x - page.x, point.y - page.y)
}

// A held frame may be tilted a little.
fn expect_held_at(tab: BrowserTab, point: Point) {
  wait(400ms)
  shown = middle(tab.bounding_box(held))
  expect (shown.x - point.x).abs() < 2.0 and (shown.y - point.y).abs() < 2.0
}

test "Latent Moor town stays under the pointer when it's dragged on a scrolled page" {
  set_time_limit(2m)
  tab = open_scrolled(each(400.0, 200.0, 0.0))
  path = [2, 3, 4].map(place => middle(tab.bounding_box(nth_frame(place))))
  point_to(tab, path[0])
  tab.pointer_down()
  for point in path[1..] {
    point_to(tab, point)
    expect_held_at(tab, point)
    window = BoundingBox { x: 0.0, y: 0.0, width: 1280.0, height: 900.0 }
    expect is_within(tab.bounding_box(held), window)
  }

  tab.pointer_up()
  expect film(tab).starts_with("512 688 603 304 ") and tallies(tab) == "9,938 | 15,875 | 30,251"
}

test "Latent Moor town shows in its gap when the keys move it on a scrolled page" {
  set_time_limit(2m)
  tab = open_scrolled(400.0)
  (second, third) = (tab.bounding_box(nth_frame(2)), tab.bounding_box(nth_frame(3)))
  tab.press_in("Move Latent Moor town", "space")
  tab.press("right")
  expect_held_at(tab, middle(third))
  tab.press("escape")
  wait(1s)
  expect tab.bounding_box(nth_frame(2)) == second and film(tab).starts_with("512 304 688 ")
}
