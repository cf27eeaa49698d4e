// What the mouse, a finger and the keys do on the forest, and what ends a press.
import shading { Vec2, direction, vec2 }
import test_tabs { BrowserTab, css, wait }
import ../life/forest { Forest }
import ../life/land
import ../life/sowing { Choice }
import ../page/camera { opening_court }
import ../rules/trinkets { kind_of }
import ./helpers/picture { draw, is_in_plain_sight, trinket_color_at }
import ./helpers/reading {
  has_card, is_pressed, left_in_tin, middle_of, shows_story, story_of, view_by_pins,
}
import ./helpers/tabs { canvas, laptop, open_forest, open_in, window }
import ./helpers/touches { click_at, drag_mouse, finger_down, in_window, mouse_down, touch }
import ./opening

// helpers/tabs.tests says why each test has a time limit.
with test_tabs

test "a drag carries the forest with it" {
  set_time_limit(5m)
  tab = open_forest()
  draw(tab)
  before = tab.color_at(canvas, 450.0, 300.0)
  tab.set_gpu_drawing(false)
  drag_mouse(tab, vec2(450, 300), vec2(350, 250))
  draw(tab)
  after = tab.color_at(canvas, 350.0, 250.0)
  expect (after.r - before.r).abs() + (after.g - before.g).abs() + (after.b - before.b).abs() < 10
}

test "touching the ground scatters a handful of the chosen color there" {
  set_time_limit(5m)
  tab = open_forest()
  var forest = Forest.settled()
  at = opening.bare_ground(forest)
  tab.click("Pink")
  tab.click("Glass")
  wait(100ms)
  before = left_in_tin(tab)
  expect before
    == forest.grounds.society.ledger.contents(:tin(:pink)).count(id => kind_of(id) == :glass)

  touch(tab, at)
  wait(100ms)
  forest.scatter(Choice { color: :pink, kind: :glass }, at, 9)
  handful = forest.grounds.loose_near(at, 4)
    .filter(id => forest.grounds.pieces[id].moved == forest.grounds.now)
  wait(600ms)
  tab.click("Pause")
  draw(tab)
  expect handful.size == 9 and left_in_tin(tab) <= before - 9
  expect handful.count(id => trinket_color_at(tab, forest.grounds.pieces[id].at) == :pink) >= 6
}

// The mouse goes down on bare ground beside the trophy, while its story is open.
fn press_beside_a_story(tab: BrowserTab) -> Vec2 {
  forest = Forest.settled()
  tab.click("Find the trophy")
  wait(3s)
  stops = story_of(opening.trophy(forest), forest).stops()
  ground = opening.bare_ground(forest, beside: land.nearest_court(stops[stops.size - 1]))
  at = view_by_pins(tab, stops, laptop).to_window(ground)
  mouse_down(tab, at)
  at
}

test "a touch on the ground only closes a card, and the next scatters and sets the forest going" {
  set_time_limit(5m)
  tab = open_in(laptop)
  at = press_beside_a_story(tab)
  tab.pointer_up()
  wait(200ms)
  expect not has_card(tab) and left_in_tin(tab) == opening.blue_in_tin and is_pressed(tab, "Pause")

  click_at(tab, at)
  wait(200ms)
  expect left_in_tin(tab) == opening.blue_in_tin - 9 and is_pressed(tab, "Play")
}

test "holding on the ground closes a card and pours" {
  set_time_limit(5m)
  tab = open_in(laptop)
  _ = press_beside_a_story(tab)
  wait(1s)
  expect not has_card(tab) and opening.blue_in_tin - left_in_tin(tab) > 10
}

// The page opens on the middle of a court, and these lie farthest out in each direction.
test "the keys alone can bring a mark onto any trinket, and touch it" {
  set_time_limit(5m)
  (tab, forest) = (open_forest(), Forest.settled())
  way = direction(F32(each(0..4)) * 1.57 + 0.5)
  id = forest.grounds.in_court(opening_court)
      .filter(one => is_in_plain_sight(forest, forest.grounds.pieces[one]))
      .max_by(one => forest.grounds.pieces[one].at.dot(way))
    else panic("the court is hidden")

  steps = (in_window(forest.grounds.pieces[id].at) - window / 2) / 8
  tab.press("tab")
  for _ in 0..steps.x.abs().round().to_int_clamped() {
    tab.press(if steps.x < 0 { "shift+left" } else { "shift+right" })
  }

  for _ in 0..steps.y.abs().round().to_int_clamped() {
    tab.press(if steps.y < 0 { "shift+up" } else { "shift+down" })
  }

  tab.press("enter")
  wait(100ms)
  expect shows_story(tab, id, forest)
  expect middle_of(tab, css(".aim")) == window / 2
}

// ## What ends a press

test "a pour doesn't go on while the tab is hidden" {
  set_time_limit(5m)
  tab = open_forest()
  mouse_down(tab, window / 2)
  wait(1s)
  before = left_in_tin(tab)
  tab.hide()
  wait(60s)
  tab.show()
  tab.pointer_up()
  wait(300ms)
  expect before - left_in_tin(tab) < 10
}

// Passers-by share the tin, so this stops them before it counts, without using the pointer or the
// focus. Any scattering or pouring still takes from the tin, and sets the forest going again.
fn pause_and_count(tab: BrowserTab) -> Int {
  tab.fire_event("Pause", "click")
  left_in_tin(tab)
}

fn bare_spot() -> Vec2 { in_window(opening.bare_ground(Forest.settled())) }

// Holds the mouse on bare ground for a second, by which time it's pouring.
fn begin_pour(tab: BrowserTab) {
  full = left_in_tin(tab)
  mouse_down(tab, bare_spot())
  wait(1s)
  expect full - left_in_tin(tab) > 10
}

// This touches bare ground that's well away from the pour.
fn check_next_touch(tab: BrowserTab) {
  before = pause_and_count(tab)
  forest = Forest.settled()
  touch(tab, opening.bare_ground(forest, away_from: opening.bare_ground(forest)))
  wait(1s)
  expect before - left_in_tin(tab) == 9
}

test "the browser's menu ends a pour by the mouse, and the next touch scatters one handful" {
  set_time_limit(5m)
  tab = open_forest()
  begin_pour(tab)
  tab.press("ContextMenu")
  wait(100ms)
  before = pause_and_count(tab)
  wait(5s)
  expect left_in_tin(tab) == before

  tab.pointer_up()
  wait(200ms)
  expect left_in_tin(tab) == before
  check_next_touch(tab)
}

test "a finger that's held still pours until it's lifted, though the phone asks for its menu" {
  set_time_limit(5m)
  tab = open_forest()
  finger_down(tab, bare_spot())
  wait(each(300ms, 1s))
  tab.fire_event(canvas, "contextmenu")
  wait(300ms)
  pouring = left_in_tin(tab)
  wait(1s)
  expect 30 < pouring - left_in_tin(tab) < 40

  tab.finger_up()
  wait(100ms)
  lifted = pause_and_count(tab)
  wait(1s)
  expect left_in_tin(tab) == lifted
  check_next_touch(tab)
}

// After any of these, the page may never hear the mouse's button let go.
type Distraction = menu_key | menu_on_forest | menu_on_panel | another_tab | another_window

test "once the mouse may have been let go unheard, its press scatters no more, and the next works" {
  set_time_limit(5m)
  tab = open_forest()
  at = bare_spot()
  distraction = each(Distraction.all)
  for held in [200ms, 1s] {
    mouse_down(tab, at)
    wait(held)
    match distraction {
      :menu_key => tab.press("shift+f10")
      :menu_on_forest => tab.fire_event(canvas, "contextmenu")
      :menu_on_panel => tab.fire_event(css(".tray"), "contextmenu")
      :another_tab => {
        tab.hide()
        tab.show()
      }

      // The forest is the page's first control, so this takes the focus out of the page's window,
      // which stays in view.
      :another_window => tab.press("shift+tab")
    }

    wait(100ms)
    before = pause_and_count(tab)
    wait(1s)
    tab.pointer_up()
    wait(200ms)
    expect left_in_tin(tab) == before and not has_card(tab)
  }

  check_next_touch(tab)
}

type Interruption = incoming_call | second_finger | another_tab

test "a press that's interrupted scatters no more, and the next touch still works" {
  set_time_limit(5m)
  tab = open_forest()
  at = bare_spot()
  for interruption in Interruption.all {
    for held in [200ms, 700ms] {
      finger_down(tab, at)
      wait(held)
      match interruption {
        :incoming_call => tab.cancel_touch()
        :second_finger => finger_down(tab, vec2(500, 250), finger: 2)
        :another_tab => {
          tab.hide()
          tab.show()
        }
      }

      wait(200ms)
      before = pause_and_count(tab)
      wait(1s)
      if interruption == :second_finger { tab.finger_up(2) }
      if interruption != :incoming_call { tab.finger_up() }
      wait(200ms)
      expect left_in_tin(tab) == before and not has_card(tab)
    }
  }

  touch(tab, land.courts[opening_court])
  wait(200ms)
  expect has_card(tab)
}
