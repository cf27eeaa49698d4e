// The crown on the page, and what a touch on it does.
import shading { Vec2, vec2 }
import test_tabs { BrowserTab, css, wait }
import ./looking { area_of, canvas, left_in_tin, open_in }

with test_tabs

fn middle_of(tab: BrowserTab, target: Str) -> Vec2 {
  area = area_of(tab.bounding_box(target))
  (area.low + area.high) / 2
}

// The tin's count doesn't show in so short a window.
fn show_all_sideways(tab: BrowserTab) {
  tab.resize(667, 375)
  tab.tap("Show all")
  wait(4s)
}

// It takes three strokes to stay in the window, and each begins with a swerve so as to be no tap.
fn drag(tab: BrowserTab, pull: Vec2) {
  end = vec2(500, 150) + pull / 3
  for _ in 0..3 {
    tab.finger_down(canvas, 500.0, 150.0)
    tab.finger_move(canvas, 470.0, 150.0)
    tab.finger_move(canvas, F64(end.x), F64(end.y))
    tab.finger_up()
  }

  wait(100ms)
}

fn drag_crown(tab: BrowserTab, to: Vec2) {
  drag(tab, to - middle_of(tab, css(".crown")))
  expect (middle_of(tab, css(".crown")) - to).length() < 1
}

// The touch has to open the winner's card, and leave the forest paused.
fn check_touch(tab: BrowserTab, at: Vec2) {
  winner = tab.texts(css(".winner .name"))
  tab.finger_down(canvas, F64(at.x), F64(at.y))
  tab.finger_up()
  wait(200ms)
  expect tab.texts(css(".card-of h2")) == winner
  expect tab.attribute("Pause", "aria-pressed") == "true"
}

test "the crown goes beneath the fashion panel, and once it's dragged out a touch finds the winner" {
  set_time_limit(32m)
  tab = open_in(667, 600, has_touch_screen: true)
  stock = left_in_tin(tab)
  show_all_sideways(tab)
  drag_crown(tab, middle_of(tab, "Flood with yesterday's blue"))

  // A test can't read what's drawn on top. It's in a layer like the pins', which the panels follow.
  expect tab.count(css("[class=pins]:has(.crown) ~ .column .fashion")) == 1

  drag_crown(tab, vec2(500, 200))
  check_touch(tab, vec2(500, 200))
  tab.resize(667, 600)
  expect left_in_tin(tab) == stock
}

// These are its middle, its white rim and its point.
const parts = [vec2(0, 0), vec2(17, 0), vec2(0, -17), vec2(-12, 12), vec2(0, 24)]

test "wherever any part of the crown can be seen, a touch on it finds the winner and does no more" {
  set_time_limit(32m)
  tab = open_in(667, 600, has_touch_screen: true)
  stock = left_in_tin(tab)
  show_all_sideways(tab)

  // It shows just beside each panel and each group of buttons, and in the gaps between them.
  solid = tab.bounding_boxes(css(".panel, .corner .segmented, .zooming > *")).map(area_of)
  spots = solid.flat_map(area => {
    middle = (area.low + area.high) / 2
    [
      vec2(area.low.x - 3, middle.y),
      vec2(area.high.x + 3, middle.y),
      vec2(middle.x, area.low.y - 3),
      vec2(middle.x, area.high.y + 3),
    ].list()
  })

  for k, spot in spots.filter(spot => spot.y > 40 and not solid.any(area => area.holds(spot))) {
    drag_crown(tab, spot - parts[k % parts.size])
    check_touch(tab, spot)
    tab.tap("Close")
    tab.tap("Show all")
    wait(3s)
  }

  // At the window's top it's drawn lower than usual.
  drag_crown(tab, vec2(500, 60))
  drag(tab, vec2(0, -68))
  check_touch(tab, middle_of(tab, css(".crown")))
  tab.resize(667, 600)
  expect left_in_tin(tab) == stock
}

// The first trophy lies in the court behind the winner's.
test "the crown turns faint only while it lies over the trinket whose story is open" {
  set_time_limit(32m)
  (width, height, is_over) = each((320, 380, true), (900, 600, false))
  tab = open_in(width, height, has_touch_screen: true)
  tab.tap("Find the trophy")
  wait(3s)
  expect tab.count(css(".crown.faint")) == if is_over { 1 } else { 0 }
  tab.tap("Close")
  expect tab.count(css(".crown:not(.faint)")) == 1
}
