import shading { Rgb, Vec2, direction, gray, random, rgb, vec2 }
import test_tabs { BoundingBox, BrowserTab, css, wait }
import ./art/thread
import ./life/forest { Forest }
import ./life/grounds { spot_of }
import ./life/land
import ./life/male_profile { MaleProfile }
import ./life/sowing { Choice }
import ./life/story { Story }
import ./looking {
  area_of, bare_ground, canvas, center_on, color_at, color_in_window, draw, in_window,
  is_in_plain_sight, is_in_view, is_within, layout_of, left_in_tin, nearest_color, open_forest,
  touch, trinket_color_at, window,
}
import ./page/camera { Camera, opening_court }
import ./rules/trinkets { color_of, kind_of }

with test_tabs

test "a drag carries the forest with it" {
  set_time_limit(32m)
  tab = open_forest()
  draw(tab)
  before = tab.color_at(canvas, 450.0, 300.0)
  tab.set_gpu_drawing(false)
  tab.point_at(canvas, 450.0, 300.0)
  tab.pointer_down()
  tab.point_at(canvas, 350.0, 250.0)
  tab.pointer_up()
  draw(tab)
  after = tab.color_at(canvas, 350.0, 250.0)
  expect (after.r - before.r).abs() + (after.g - before.g).abs() + (after.b - before.b).abs() < 10
}

test "touching the ground scatters a handful of the chosen color there" {
  set_time_limit(32m)
  tab = open_forest()
  var forest = Forest.settled()
  at = bare_ground(forest)
  tab.click("Pink")
  tab.click("Glass")
  wait(100ms)
  before = left_in_tin(tab)
  expect before
    == forest.grounds.society.ledger.contents(:tin(:pink)).count(id => kind_of(id) == :glass)

  touch(tab, at)
  wait(100ms)
  forest.scatter(Choice { color: :pink, kind: :glass }, at, 9)
  handful = forest.grounds.loose_near(at, 4)
    .filter(id => forest.grounds.pieces[id].moved == forest.grounds.now)
  wait(600ms)
  tab.click("Pause")
  draw(tab)
  expect handful.size == 9 and left_in_tin(tab) <= before - 9
  expect handful.count(id => trinket_color_at(tab, forest.grounds.pieces[id].at) == :pink) >= 6
}

test "holding pours, a flood takes most of the tin, and sweeping brings it back" {
  set_time_limit(32m)
  tab = open_forest()
  full = left_in_tin(tab)
  tab.point_at(canvas, 450.0, 300.0)
  tab.pointer_down()
  wait(1500ms)
  tab.pointer_up()
  wait(200ms)
  expect 30 < full - left_in_tin(tab) < 50

  tab.click("Flood with blue")
  wait(4500ms)
  expect 1620 < full - left_in_tin(tab) < 1660
  tab.click("Sweep up blue")
  wait(200ms)
  expect full - left_in_tin(tab) < 300
}

test "a pour doesn't go on while the tab is hidden" {
  set_time_limit(32m)
  tab = open_forest()
  tab.point_at(canvas, 450.0, 300.0)
  tab.pointer_down()
  wait(1s)
  before = left_in_tin(tab)
  tab.hide()
  wait(60s)
  tab.show()
  tab.pointer_up()
  wait(300ms)
  expect before - left_in_tin(tab) < 10
}

// Passers-by share the tin, so this stops them before it counts, without using the pointer or the
// focus. Any scattering or pouring still takes from the tin, and sets the forest going again.
fn pause_and_count(tab: BrowserTab) -> Int {
  tab.fire_event("Pause", "click")
  left_in_tin(tab)
}

// Holds the mouse on bare ground for a second, by which time it's pouring.
fn begin_pour(tab: BrowserTab) {
  (at, full) = (in_window(bare_ground(Forest.settled())), left_in_tin(tab))
  tab.point_at(canvas, F64(at.x), F64(at.y))
  tab.pointer_down()
  wait(1s)
  expect full - left_in_tin(tab) > 10
}

// This touches bare ground that's well away from the pour.
fn check_next_touch(tab: BrowserTab) {
  before = pause_and_count(tab)
  forest = Forest.settled()
  touch(tab, bare_ground(forest, away_from: bare_ground(forest)))
  wait(1s)
  expect before - left_in_tin(tab) == 9
}

test "the browser's menu ends a pour by the mouse, and the next touch scatters one handful" {
  set_time_limit(32m)
  tab = open_forest()
  begin_pour(tab)
  tab.press("ContextMenu")
  wait(100ms)
  before = pause_and_count(tab)
  wait(5s)
  expect left_in_tin(tab) == before

  tab.pointer_up()
  wait(200ms)
  expect left_in_tin(tab) == before
  check_next_touch(tab)
}

test "a finger that's held still pours until it's lifted, though the phone asks for its menu" {
  set_time_limit(32m)
  tab = open_forest()
  at = in_window(bare_ground(Forest.settled()))
  tab.finger_down(canvas, F64(at.x), F64(at.y))
  wait(each(300ms, 1s))
  tab.fire_event(canvas, "contextmenu")
  wait(300ms)
  pouring = left_in_tin(tab)
  wait(1s)
  expect 30 < pouring - left_in_tin(tab) < 40

  tab.finger_up()
  wait(100ms)
  lifted = pause_and_count(tab)
  wait(1s)
  expect left_in_tin(tab) == lifted
  check_next_touch(tab)
}

// After any of these, the page may never hear the mouse's button let go.
type Distraction = menu_key | menu_on_forest | menu_on_panel | another_tab | another_window

test "once the mouse may have been let go unheard, its press scatters no more, and the next works" {
  set_time_limit(32m)
  tab = open_forest()
  at = in_window(bare_ground(Forest.settled()))
  distraction = each(Distraction.all)
  for held in [200ms, 1s] {
    tab.point_at(canvas, F64(at.x), F64(at.y))
    tab.pointer_down()
    wait(held)
    match distraction {
      :menu_key => tab.press("shift+f10")
      :menu_on_forest => tab.fire_event(canvas, "contextmenu")
      :menu_on_panel => tab.fire_event(css(".tray"), "contextmenu")
      :another_tab => {
        tab.hide()
        tab.show()
      }

      // The forest is the page's first control, so this takes the focus out of the page's window,
      // which stays in view.
      :another_window => tab.press("shift+tab")
    }

    wait(100ms)
    before = pause_and_count(tab)
    wait(1s)
    tab.pointer_up()
    wait(200ms)
    expect left_in_tin(tab) == before and tab.count(css(".card-of")) == 0
  }

  check_next_touch(tab)
}

type Interruption = incoming_call | second_finger | another_tab

test "a press that's interrupted scatters no more, and the next touch still works" {
  set_time_limit(32m)
  tab = open_forest()
  at = in_window(bare_ground(Forest.settled()))
  for interruption in Interruption.all {
    for held in [200ms, 700ms] {
      tab.finger_down(canvas, F64(at.x), F64(at.y))
      wait(held)
      match interruption {
        :incoming_call => tab.cancel_touch()
        :second_finger => tab.finger_down(canvas, 500.0, 250.0, finger: 2)
        :another_tab => {
          tab.hide()
          tab.show()
        }
      }

      wait(200ms)
      before = pause_and_count(tab)
      wait(1s)
      if interruption == :second_finger { tab.finger_up(2) }
      if interruption != :incoming_call { tab.finger_up() }
      wait(200ms)
      expect left_in_tin(tab) == before and tab.count(css(".card-of")) == 0
    }
  }

  touch(tab, land.courts[opening_court])
  wait(200ms)
  expect tab.count(css(".card-of")) == 1
}

test "touching a trinket lists its owners, and strings beads along its path" {
  set_time_limit(32m)
  (tab, forest) = (open_forest(), Forest.settled())
  (id, from) = stolen_in_view(forest)
  at = forest.grounds.pieces[id].at
  story = Story.of(id, at, forest.grounds)
  touch(tab, at)
  wait(3s)
  expect tab.texts(css(".card-of h2")) == [story.title]
  expect tab.texts(css(".chapters span")) == story.chapters.map(chapter => chapter.words)

  // The camera has moved to fit the path, so the pins say where its last stretch is in the window.
  pins = tab.bounding_boxes(css(".pins .numeral"))
    .map(pin => vec2(F32(pin.x + pin.width / 2.0), F32(pin.y)))
  expect pins.size == story.stops().size
  expect tab.bounding_boxes(css(".pins .numeral"))
    .all(pin => layout_of(tab, window).shows(area_of(pin)))
  scale = (pins[pins.size - 1] - pins[pins.size - 2]).length() / (at - from).length()
  below_pin = vec2(0, 32 + scale * 0.3)
  (start, end) = (pins[pins.size - 2] + below_pin, pins[pins.size - 1] + below_pin)
  draw(tab)
  expect nearest_color(color_in_window(tab, end + scale * 0.1)) == color_of(id)
  beads =
    List.filled_by(20, k => color_in_window(tab, thread.along(start, end, 0.4 + F32(k) * 0.01)))
  expect beads.count(color => min(color.r, min(color.g, color.b)) > 135) >= 4

  tab.set_gpu_drawing(false)
  tab.press("escape")
  expect tab.count(css(".pins .numeral")) == 0 and tab.count(css(".card-of")) == 0
}

// The page opens on the middle of a court, and these lie farthest out in each direction.
test "the keys alone can bring a mark onto any trinket, and touch it" {
  set_time_limit(32m)
  (tab, forest) = (open_forest(), Forest.settled())
  way = direction(F32(each(0..4)) * 1.57 + 0.5)
  id = forest.grounds.in_court(opening_court)
      .filter(one => is_in_plain_sight(forest, forest.grounds.pieces[one]))
      .max_by(one => forest.grounds.pieces[one].at.dot(way))
    else panic("the court is hidden")

  at = forest.grounds.pieces[id].at
  steps = (in_window(at) - window / 2) / 8
  tab.press("tab")
  for _ in 0..steps.x.abs().round().to_int_clamped() {
    tab.press(if steps.x < 0 { "shift+left" } else { "shift+right" })
  }

  for _ in 0..steps.y.abs().round().to_int_clamped() {
    tab.press(if steps.y < 0 { "shift+up" } else { "shift+down" })
  }

  tab.press("enter")
  wait(100ms)
  story = Story.of(id, at, forest.grounds)
  expect tab.texts(css(".card-of h2")) == [story.title]
  expect tab.texts(css(".chapters span")) == story.chapters.map(chapter => chapter.words)

  aim = tab.bounding_box(css(".aim"))
  expect (aim.x + aim.width / 2.0, aim.y + aim.height / 2.0) == (450.0, 300.0)
}

// A trinket whose last theft is all in view, and the place that it was taken from.
fn stolen_in_view(forest: Forest) -> (Int, Vec2) {
  for id, entry in forest.grounds.society.ledger.entries {
    deed = entry.history.last() else continue
    (piece, from) = (forest.grounds.pieces[id], spot_of(deed.occasion))
    is_beside_panels = in_window(piece.at).x > 370 and in_window(piece.at).y < 460
    if deed.is_theft()
        and entry.place is :court(_)
        and is_beside_panels
        and is_in_view(from)
        and is_in_plain_sight(forest, piece) {
      return (id, from)
    }
  }

  panic("nothing in view was stolen")
}

test "the panel names the prize color, and a flood of yesterday's ends its reign" {
  set_time_limit(32m)
  (tab, forest) = (open_forest(), Forest.settled())
  votes = forest.fashion.polls.last()?.votes else panic("there's no poll")
  expect tab.texts(css(".fashion h2")) == ["Day 2: blue is prized"]
  expect tab.texts(css(".fashion .hint")) == ["{votes[0]} of 240 males like it best."]

  tab.click("Find the most stolen thing")
  wait(200ms)
  thefts =
    forest.grounds.society.ledger.entries.map(entry => entry.history.count(deed => deed.is_theft()))
  expect tab.count(css(".chapters .theft")) == thefts.max()

  tab.click("Flood with yesterday's blue")
  wait(200ms)
  tab.click("Hurry")
  wait(8s)
  heading = tab.texts(css(".fashion h2"))[0]
  expect heading.starts_with("Day 2: ") and not heading.contains("blue")
}

test "touching a bower introduces its owner, and rings his court" {
  set_time_limit(32m)
  (tab, forest) = (open_forest(), Forest.settled())
  profile = MaleProfile.of(forest.males[opening_court], forest.grounds, forest.courtship)
  touch(tab, land.bower(opening_court) - vec2(1, 1))
  wait(200ms)
  expect tab.texts(css(".card-of hgroup > *")) == [profile.name, "Dancing for a visitor"]
  expect tab.texts(css(".pursuits dd")) == profile.time_shares.map(share => "{share}%")
  expect tab.has_text(css(".summary"), "He prizes {profile.favorite.name}")
  expect tab.has_text(css(".summary"), "His court is guarded.")

  draw(tab)
  ring = color_at(tab, land.courts[opening_court] + vec2(0, 4))
  expect ring.r > 220 and ring.g > 190 and ring.b < 170
}

test "on a phone the panels fit, and leave the middle of the forest clear" {
  set_time_limit(32m)
  tab = open_forest()
  tab.resize(390, 800)
  wait(200ms)
  for box in tab.bounding_boxes(css(".panel")) {
    expect box.x >= 0.0 and box.x + box.width <= 390.0
    expect box.y + box.height < 260.0 or box.y > 600.0
  }

  expect not tab.bounding_box(css(".corner")).overlaps(tab.bounding_box(css(".tray")))
  tab.click("Show all")
  wait(4s)
  expect tab.is_disabled("Zoom out")
}

test "on a phone that's turned sideways, a male's card holds all of its figures" {
  set_time_limit(32m)
  tab = open_forest()
  touch(tab, land.bower(opening_court) - vec2(1, 1))
  wait(200ms)
  tab.resize(844, 390)
  expect is_within(tab.bounding_box(css(".pursuits")), tab.bounding_box(css(".card-of")))
}
