// The panels and their buttons, in windows of every size. style.css lists the layouts.
import random
import shading { Vec2, vec2 }
import test_tabs { BoundingBox, BrowserTab, css, wait }
import ../life/land
import ../page/area { Area }
import ../page/camera { Camera, opening_court }
import ../page/steering { all_the_way_out, zoomed }
import ../rules/trinkets { Color }
import ./helpers/layouts { Layout, window_sizes }
import ./helpers/reading { areas_of, is_pressed, is_within, whole_window }
import ./helpers/tabs { open_forest, open_in, resize, window }
import ./helpers/touches { touch }

// helpers/tabs.tests says why each test has a time limit.
with test_tabs

test "on a phone the panels fit, and leave the middle of the forest clear" {
  set_time_limit(5m)
  tab = open_forest()
  tab.resize(390, 800)
  wait(200ms)
  for box in tab.bounding_boxes(css(".panel")) {
    expect box.x >= 0.0 and box.x + box.width <= 390.0
    expect box.y + box.height < 260.0 or box.y > 600.0
  }

  expect not tab.bounding_box(css(".corner")).overlaps(tab.bounding_box(css(".tray")))
  tab.click("Show all")
  wait(4s)
  expect tab.is_disabled("Zoom out")
}

test "on a phone that's turned sideways, a male's card holds all of its figures" {
  set_time_limit(5m)
  tab = open_forest()
  touch(tab, land.bower(opening_court) - vec2(1, 1))
  wait(200ms)
  tab.resize(844, 390)
  expect is_within(tab.bounding_box(css(".pursuits")), tab.bounding_box(css(".card-of")))
}

// This fails if something else lies over the button's middle.
fn press(tab: BrowserTab, label: Str, by_touch: Bool) {
  if not by_touch { return tab.click(label) }
  box = tab.bounding_box(label)
  tab.finger_down(label, box.width / 2.0, box.height / 2.0)
  tab.finger_up()
}

test "in a small window, each color can be chosen and each button pressed, with a story or without" {
  // It presses some ninety buttons.
  set_time_limit(15m)
  (by_touch, has_story) = (each(true, false), each(false, true))
  tab = open_in(window, has_touch_screen: by_touch)
  if has_story { tab.click("Find the trophy") }
  for (width, height) in [(320, 380), (320, 454), (360, 380), (375, 450), (568, 320)] {
    tab.resize(width, height)
    wait(100ms)
    for color in Color.all {
      press(tab, color.label, by_touch)
      expect is_pressed(tab, color.label)
    }

    for label in ["Flood with white", "Sweep up white"] { press(tab, label, by_touch) }
    for label in ["Hurry", "Play", "Pause"] {
      press(tab, label, by_touch)
      expect is_pressed(tab, label)
    }

    for label in ["Zoom in", "Zoom out", "Show all", "Zoom in"] { press(tab, label, by_touch) }
    expect tab.count(css(".chapters")) == if has_story { 1 } else { 0 }
  }
}

// A layout is tightest in the smallest window that has it, so these are the least sizes that are
// promised, and those where style.css changes. A few more are drawn at random.
fn sizes_to_try(seed: Int) -> List<Vec2> {
  var sizes = window_sizes.list(), rng = random.new(seed)
  for width in [320, 375, 470, 568, 600, 860] {
    for height in [320, 380, 430, 480, 550] { sizes.push(vec2(F32(width), F32(height))) }
  }

  for _ in 0..12 {
    sizes.push(vec2(F32(rng.between(320, 1000)), F32(rng.between(320, 640))))
  }

  sizes.filter(size => size.x >= 568 or size.y >= 380)
}

// Leaves out the rows of a story and the inside of a female's card, which scroll.
fn check_layouts(tab: BrowserTab, seed: Int) {
  for size in sizes_to_try(seed) {
    resize(tab, size)
    whole = whole_window(size)
    panels = tab.bounding_boxes(css(".panel, .corner"))
    buttons = tab.bounding_boxes(css("button:not(.scrolling *)"))
    expect panels.all(panel => is_within(panel, whole)) and are_apart(panels) and are_apart(buttons)

    parts = tab.bounding_boxes(css(".panel :is(h1, h2, p, dl, ol, .scrolling):not(.scrolling *)"))
    expect (parts + buttons).all(part => panels.any(panel => is_within(part, panel)))
    tray = tab.bounding_box(css(".tray"))
    expect tab.bounding_boxes(css(".tray button")).all(button => is_within(button, tray))
    expect not tab.overflows_horizontally(css(".panel button"))
    check_drags(Layout { window: size, panels: areas_of(tab, ".panel, .corner") })
  }

  resize(tab, window)
}

// The hardest things to bring out are those in the forest's corners. This is room for a crown, a
// pin or a whole court, from all the way out and from twice as near.
fn check_drags(layout: Layout) {
  afar = all_the_way_out(Camera.new(layout.window))
  for camera in [afar, zoomed(afar, 2)] {
    for corner in [vec2(1, 1), vec2(235, 1), vec2(1, 123), vec2(235, 123)] {
      (at, court) = (camera.to_window(corner), land.courts[land.nearest_court(corner)])
      marker = Area { low: at - vec2(18, 44), high: at + vec2(18, 0) }
      whole = Area { low: camera.to_window(court - vec2(4, 6)), high: camera.to_window(court + 4) }
      expect [marker, whole].all(area => layout.shows_after_a_drag(camera, area))
    }
  }
}

fn are_apart(boxes: [BoundingBox]) -> Bool {
  for k, box in boxes {
    if boxes[..k].any(other => other.overlaps(box)) { return false }
  }

  true
}

test "in any window, with any card or none, the panels fit apart, and a drag clears them" {
  // It measures every panel and button in some 250 windows.
  set_time_limit(30m)
  tab = open_in(window, has_touch_screen: each(true, false))

  // No color has a wider name.
  tab.click("Orange")
  touch(tab, land.bower(opening_court) - vec2(0, 0.7))
  wait(200ms)
  expect tab.count(css(".earnings")) == 1
  check_layouts(tab, 1)
  tab.click(css("hgroup .name"))
  wait(200ms)
  expect tab.count(css(".pursuits")) == 1
  check_layouts(tab, 2)
  tab.click("Find the most stolen thing")
  wait(200ms)
  check_layouts(tab, 3)
  tab.click("Find the trophy")
  wait(200ms)
  expect tab.count(css(".fame")) == 1
  check_layouts(tab, 4)
  tab.click("Close")
  check_layouts(tab, 5)
}
