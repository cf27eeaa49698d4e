// Where the view goes, to keep a story or a court clear of the panels.
import shading { Vec2, vec2 }
import test_tabs { BrowserTab, css, wait }
import ../life/forest { Forest }
import ../life/land
import ../life/story { most_stolen }
import ../page/area { Area }
import ../rules/trinkets { color_of }
import ./helpers/layouts { Layout }
import ./helpers/picture { color_in_window, draw }
import ./helpers/reading { areas_of, has_card, layout_of, middle_of, pins, story_of, view_by_pins }
import ./helpers/tabs { laptop, open_forest, open_in, open_on_phone, phone, resize }
import ./helpers/touches { drag_finger, go_and_touch }
import ./opening

// helpers/tabs.tests says why each test has a time limit.
with test_tabs

test "three seconds after a story opens, its trinket, its rays and all its pins are clear" {
  set_time_limit(5m)
  size = each(vec2(844, 390), vec2(375, 553), vec2(320, 380), vec2(568, 320), laptop)
  (tab, forest) = (open_in(size, has_touch_screen: size != laptop), Forest.settled())
  trophy = opening.trophy(forest)
  for (label, id) in [
    ("Find the trophy", trophy),
    ("Find the most stolen thing", most_stolen(forest.grounds)),
  ] {
    tab.tap(label)
    wait(3s)
    stops = story_of(id, forest).stops()
    (view, layout) = (view_by_pins(tab, stops, size), layout_of(tab, size))
    radius = if id == trophy { max(25, view.scale * 1.39) } else { 6 + view.scale * 0.43 }
    expect layout.shows(Area.around(radius).shifted(view.to_window(stops[stops.size - 1])))
    expect stops.size >= 3 and pins(tab).all(pin => layout.shows(pin))
    tab.tap("Close")
  }
}

test "the view keeps up with a story until it's dragged" {
  set_time_limit(5m)
  size = vec2(375, 553)
  tab = open_in(size, has_touch_screen: true)
  tab.tap("Find the trophy")
  wait(200ms)
  stops = pins(tab).size
  tab.tap("Hurry")
  wait(20s)
  tab.tap("Pause")
  wait(3s)
  (shown, layout) = (pins(tab), layout_of(tab, size))
  expect shown.size > stops and shown.all(pin => layout.shows(pin))

  drag_finger(tab, vec2(100, 300), [vec2(100, 100)])
  wait(3s)
  expect (pins(tab)[0].low - shown[0].low - vec2(0, -200)).length() < 1
}

test "a story goes on in a view that has been taken all the way out, until it's found again" {
  // It waits for 300 frames, in a large window.
  set_time_limit(15m)
  tab = open_in(laptop)
  tab.click("Find the trophy")
  wait(3s)
  tab.click("Show all")
  wait(4s)
  before = pins(tab)
  expect has_card(tab) and tab.is_disabled("Zoom out") and before.size == opening.trophys_pins

  tab.click("Hurry")
  wait(20s)
  tab.click("Pause")
  expect pins(tab).size == opening.trophys_pins_later and pins(tab)[0] == before[0]
  tab.click("Find the trophy")
  wait(3s)
  expect tab.is_enabled("Zoom out")
}

test "a story that's opened from the gallery, or by a touch, is kept clear even in the tin" {
  set_time_limit(5m)
  (tab, size) = (open_forest(), vec2(568, 320))
  if each(true, false) {
    tab.click("Gallery")
    tab.click(css(".picture button:nth-of-type(9)"))
  } else {
    grounds = Forest.settled().grounds
    id = grounds.loose_near(land.courts[0], 12).min_by(one => grounds.pieces[one].at.length())
      else panic("nothing lies in the corner")
    go_and_touch(tab, grounds.pieces[id].at)
    tab.click(color_of(id).label)
    tab.click("Sweep up {color_of(id).name}")
    wait(200ms)
    expect tab.texts(css(".card-of hgroup p")) == ["Back in your tin"]
    tab.click("Pause")
  }

  resize(tab, size)
  wait(3s)
  layout = layout_of(tab, size)
  expect pins(tab).all(pin => layout.shows(pin))
}

// The winner's court with its bower, going by his crown and by the bottom of his ring in the
// picture. Those are 24 pixels and 8.9 units apart.
fn winners_court(tab: BrowserTab, size: Vec2) -> Area {
  top = middle_of(tab, css(".crown")) + vec2(0, 24)
  for y in reverse 0..size.y.to_int_clamped() {
    color = color_in_window(tab, vec2(top.x, F32(y)))
    if [(255, 224, 138), (255, 106, 85)].has((color.r, color.g, color.b)) {
      scale = (F32(y) - top.y) / 8.9
      return Area { low: top - vec2(3.4, 0.7) * scale, high: top + vec2(3.4, 8.3) * scale }
    }
  }

  panic("his ring isn't in the window")
}

test "three seconds after a touch on the winner's name, all of his court is in view and clear" {
  set_time_limit(5m)
  size = each(phone, laptop, vec2(844, 390))
  tab = if size == phone { open_on_phone() } else { open_forest() }
  resize(tab, size)
  tab.click("Play")
  wait(200ms)
  tab.click(opening.winner)
  wait(2900ms)
  draw(tab)

  court = winners_court(tab, size)
  layout = Layout { window: size, panels: areas_of(tab, ".panel, button") }
  expect layout.shows(court) and court.size().x > 60
}
