// Taking hold of a batch, and seeing it while it's held. The film's styles lie over Sortable's own,
// so these go by what's on the screen.
import test_tabs { BoundingBox, BrowserTab, css, open_blank_tab, wait }
import ../picture/shapes { Point }
import ./visit { film, go_to, is_within, open_sample, seal_elsewhere, tallies }

with test_tabs

const held = css(".film > .lifted")
const gap = css(".film > li:not(:has(.frame))")

fn nth_frame(place: Int) -> Text { css(".film > li:nth-child({place})") }

fn scrolled(tab: BrowserTab) -> F64 { -tab.bounding_box(css("html")).y }

fn scroll(tab: BrowserTab, over: Str, distance: F64) {
  before = scrolled(tab)
  tab.scroll_by(over, 0.0, distance)
  wait(1s)
  expect scrolled(tab) == before + distance
}

fn open_scrolled(distance: F64) -> BrowserTab {
  tab = open_sample()
  tab.resize(1280, 900)
  scroll(tab, css("h1"), distance)
  tab
}

fn middle(box: BoundingBox) -> Point {
  Point { x: box.x + box.width / 2.0, y: box.y + box.height / 2.0 }
}

// Points are in the window, which the page scrolls under.
fn point_to(tab: BrowserTab, point: Point) {
  page = tab.bounding_box(css("html"))
  tab.point_at(css("html"), point.x - page.x, point.y - page.y)
}

fn slide_finger_to(tab: BrowserTab, point: Point) {
  page = tab.bounding_box(css("html"))
  tab.finger_move(css("html"), point.x - page.x, point.y - page.y)
}

// A held frame may be tilted a little.
fn expect_held_at(tab: BrowserTab, point: Point) {
  wait(400ms)
  shown = middle(tab.bounding_box(held))
  expect (shown.x - point.x).abs() < 2.0 and (shown.y - point.y).abs() < 2.0
}

test "Latent Moor town stays under the pointer when it's dragged on a scrolled page" {
  set_time_limit(2m)
  tab = open_scrolled(each(400.0, 200.0, 0.0))
  path = [2, 3, 4].map(place => middle(tab.bounding_box(nth_frame(place))))
  point_to(tab, path[0])
  tab.pointer_down()
  for point in path[1..] {
    point_to(tab, point)
    expect_held_at(tab, point)
    window = BoundingBox { x: 0.0, y: 0.0, width: 1280.0, height: 900.0 }
    expect is_within(tab.bounding_box(held), window)
  }

  tab.pointer_up()
  expect film(tab).starts_with("512 688 603 304 ") and tallies(tab) == "9,938 | 15,875 | 30,251"
}

test "Latent Moor town shows in its gap when the keys move it on a scrolled page" {
  set_time_limit(2m)
  tab = open_scrolled(400.0)
  (second, third) = (tab.bounding_box(nth_frame(2)), tab.bounding_box(nth_frame(3)))
  tab.press_in("Move Latent Moor town", "space")
  tab.press("right")
  expect_held_at(tab, middle(third))
  tab.press("escape")
  wait(1s)
  expect tab.bounding_box(nth_frame(2)) == second and film(tab).starts_with("512 304 688 ")
}

// Each is a window's width, a place on the film, and how far down the window that frame is put.
fn each_scene() -> (Int, Int, F64) { each((1280, 23, 200.0), (720, 1, 450.0), (360, 14, 560.0)) }

fn open_scene(width: Int, place: Int, height: F64) -> BrowserTab {
  tab = open_sample()
  tab.resize(width, 740)
  scroll(tab, css("h1"), (tab.bounding_box(nth_frame(place)).y - height).round())
  tab
}

type Grip = mouse | finger

test "a dragged batch follows the mouse or the finger, however the page is scrolled or scrolls" {
  set_time_limit(5m)
  (width, place, height) = each_scene()
  grip = each(Grip.mouse, Grip.finger)
  tab = open_scene(width, place, height)
  frame = tab.bounding_box(nth_frame(place))
  if grip == :mouse {
    point_to(tab, middle(frame))
    tab.pointer_down()
  } else {
    tab.finger_down(nth_frame(place), frame.width / 2.0, frame.height / 2.0)
    wait(1s)
  }

  // The page scrolls by itself while a batch is held at the window's top or bottom.
  for (y, is_at_edge) in [(370.0, false), (735.0, true), (300.0, false), (5.0, true)] {
    (point, before) = (Point { x: 100.0 + y / 4.0, y }, scrolled(tab))
    if grip == :mouse { point_to(tab, point) } else { slide_finger_to(tab, point) }
    expect_held_at(tab, point)
    if is_at_edge { expect scrolled(tab) != before }
  }

  if grip == :mouse {
    point_to(tab, middle(frame))
    scroll(tab, held, 120.0)
    expect_held_at(tab, middle(frame))
  }
}

test "a batch that the keys lift stays in its gap, however the page is scrolled or scrolls" {
  set_time_limit(5m)
  (width, place, height) = each_scene()
  tab = open_scene(width, place, height)
  tab.focus(css(".film > li:nth-child({place}) > button"))
  for (key, distance) in [("space", 60.0), ("right", -90.0), ("down", 40.0), ("up", -30.0)] {
    tab.press(key)
    wait(1s)
    expect_held_at(tab, middle(tab.bounding_box(gap)))
    expect 0.0 < middle(tab.bounding_box(held)).y < 740.0
    scroll(tab, held, distance)
    expect_held_at(tab, middle(tab.bounding_box(gap)))
  }
}

test "the gap holds still while a dragged batch pushes a tagged one into the next row" {
  set_time_limit(2m)
  tab = open_sample()
  tab.resize(360, 2600)
  wait(1s)

  // Shutterby town ends the third row of three, and has its only tag.
  (strip, shutterby) = (css(".film"), tab.bounding_box(css(".film li:nth-child(9)")))
  third_row_end = shutterby.y + shutterby.height - tab.bounding_box(strip).y
  tab.point_at(strip, 270.0, third_row_end + 50.0)
  tab.pointer_down()
  for rise in [-20.0, 10.0, 20.0, 40.0] {
    gaps = [160.0, 161.0, 160.0].map(x => {
      tab.point_at(strip, x, third_row_end - rise)
      wait(400ms)
      tab.bounding_box(gap)
    })

    expect gaps[0] == gaps[1] and gaps[1] == gaps[2]
  }
}

fn open_on_phone() -> BrowserTab {
  tab = open_blank_tab()
  tab.add_touch_screen()
  tab.resize(390, 800)
  tab.visit("/")
  tab.set_frame_rate(5)
  scroll(tab, css("h1"), (tab.bounding_box(nth_frame(1)).y - 250.0).round())
  tab
}

// The four dots fill a square 12 pixels wide, near the top right corner of their frame's row.
fn on_dots(tab: BrowserTab, place: Int, across: F64, down: F64) -> Point {
  row = tab.bounding_box(nth_frame(place))
  Point { x: row.x + row.width - 18.0 + across, y: row.y + 14.0 + down }
}

fn right_half(tab: BrowserTab, place: Int) -> Point {
  row = tab.bounding_box(nth_frame(place))
  Point { x: row.x + row.width * 0.75, y: row.y + row.height / 2.0 }
}

fn put_finger_on(tab: BrowserTab, point: Point) {
  page = tab.bounding_box(css("html"))
  tab.finger_down(css("html"), point.x - page.x, point.y - page.y)
}

fn press_at(tab: BrowserTab, grip: Grip, point: Point) {
  if grip == :mouse {
    point_to(tab, point)
    tab.pointer_down()
    tab.pointer_up()
  } else {
    put_finger_on(tab, point)
    tab.finger_up()
  }
}

const with_latent_moor_town_fifth = "512 688 603 711 304 907 "

test "a finger on Latent Moor town's dots drags it at once, and the page doesn't scroll" {
  set_time_limit(2m)
  tab = open_on_phone()
  (before, frame) = (scrolled(tab), middle(tab.bounding_box(nth_frame(2))))
  (from, to) = (on_dots(tab, 2, 6.0, 6.0), right_half(tab, 5))
  put_finger_on(tab, from)
  slide_finger_to(tab, to)
  expect scrolled(tab) == before
  expect_held_at(tab, Point { x: frame.x + to.x - from.x, y: frame.y + to.y - from.y })
  tab.finger_up()
  expect film(tab).starts_with(with_latent_moor_town_fifth) and scrolled(tab) == before
}

test "a swipe from the middle of a frame scrolls the page, and changes no order" {
  set_time_limit(2m)
  tab = open_on_phone()
  (before, order) = (scrolled(tab), film(tab))
  from = middle(tab.bounding_box(nth_frame(5)))
  put_finger_on(tab, from)
  slide_finger_to(tab, Point { ..from, y: from.y - 150.0 })
  tab.finger_up()
  expect scrolled(tab) > before + 100.0 and film(tab) == order and tab.count(held) == 0
}

test "a click on any of Latent Moor town's dots, and then on another frame, moves it there" {
  set_time_limit(2m)
  tab = open_scrolled(0.0)
  for (across, down) in [(3.0, 3.0), (9.0, 3.0), (3.0, 9.0), (9.0, 9.0)] {
    target = right_half(tab, 5)
    press_at(tab, :mouse, on_dots(tab, 2, across, down))
    press_at(tab, :mouse, target)
    expect film(tab).starts_with(with_latent_moor_town_fifth)
    tab.click("Undo")
    wait(1s)
  }
}

test "every part of the dots lifts its batch, whether it's counted, uncounted or sealed" {
  set_time_limit(5m)
  (grip, is_sealed) = (each(Grip.mouse, Grip.finger), each(false, true))
  tab = if grip == :mouse { open_scrolled(200.0) } else { open_on_phone() }
  go_to(tab, 2)
  if is_sealed { seal_elsewhere(tab, true) }
  scroll(tab, nth_frame(2), (tab.bounding_box(nth_frame(1)).y - 250.0).round())

  // The first has a tag, the second is the latest to be counted, and the third is still to come.
  for place in 1..=3 {
    handle = tab.name_of(css(".film > li:nth-child({place}) > button"))
    for (across, down) in [(0.5, 0.5), (11.5, 0.5), (6.0, 6.0), (0.5, 11.5), (11.5, 11.5)] {
      press_at(tab, grip, on_dots(tab, place, across, down))
      expect tab.name_of(css(".film > .lifted > button")) == handle
      tab.press("escape")
      wait(400ms)
      expect tab.count(held) == 0
    }
  }
}
