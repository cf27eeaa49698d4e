// What the view does for a story, or for a female who's being followed.
import shading { Vec2, vec2 }
import test_tabs { BrowserTab, css, wait }
import ./life/forest { Forest }
import ./life/land
import ./life/story { Story, most_stolen }
import ./looking { area_of, canvas, go_and_touch, layout_of, open_forest, open_in }
import ./page/area { Area }
import ./rules/trinkets { color_of }

with test_tabs

fn open_at(size: Vec2) -> BrowserTab {
  open_in(size.x.to_int_clamped(), size.y.to_int_clamped(), has_touch_screen: size.x < 1000)
}

fn pins(tab: BrowserTab) -> List<Area> { tab.bounding_boxes(css(".pins .numeral")).map(area_of) }

// A trinket is below its latest pin.
fn around_trinket(pin: Area, scale: F32, radius: F32) -> Area {
  Area.around(radius).shifted(vec2((pin.low.x + pin.high.x) / 2, pin.low.y + 32 + scale * 0.3))
}

test "three seconds after a story opens, its trinket, its rays and all its pins are clear" {
  set_time_limit(32m)
  size = each(vec2(844, 390), vec2(375, 553), vec2(320, 380), vec2(568, 320), vec2(1280, 800))
  (tab, grounds) = (open_at(size), Forest.settled().grounds)
  trophy = grounds.trophy?.trinket else panic("there's no trophy")
  for (label, id) in [
    ("Find the trophy", trophy),
    ("Find the most stolen thing", most_stolen(grounds)),
  ] {
    tab.tap(label)
    wait(3s)
    (shown, stops) = (pins(tab), Story.of(id, grounds.pieces[id].at, grounds).stops())
    last = stops.size - 1
    expect shown.size == stops.size >= 3
    scale = (shown[last].low - shown[0].low).length() / (stops[last] - stops[0]).length()
    layout = layout_of(tab, size)
    radius = if id == trophy { max(25, scale * 1.39) } else { 6 + scale * 0.43 }
    expect layout.shows(around_trinket(shown[last], scale, radius))
    expect shown.all(pin => layout.shows(pin))
    tab.tap("Close")
  }
}

test "the view keeps up with a story until it's dragged" {
  set_time_limit(32m)
  size = vec2(375, 553)
  tab = open_at(size)
  tab.tap("Find the trophy")
  wait(200ms)
  stops = pins(tab).size
  tab.tap("Hurry")
  wait(20s)
  tab.tap("Pause")
  wait(3s)
  (shown, layout) = (pins(tab), layout_of(tab, size))
  expect shown.size > stops and shown.all(pin => layout.shows(pin))

  tab.finger_down(canvas, 100.0, 300.0)
  tab.finger_move(canvas, 100.0, 100.0)
  tab.finger_up()
  wait(3s)
  expect (pins(tab)[0].low - shown[0].low - vec2(0, -200)).length() < 1
}

test "a story that's opened from the gallery, or by a touch, is kept clear even in the tin" {
  set_time_limit(32m)
  (tab, size) = (open_forest(), vec2(568, 320))
  if each(true, false) {
    tab.click("Gallery")
    tab.click(css(".picture button:nth-of-type(9)"))
  } else {
    grounds = Forest.settled().grounds
    id = grounds.loose_near(land.courts[0], 12).min_by(one => grounds.pieces[one].at.length())
      else panic("nothing lies in the corner")
    go_and_touch(tab, grounds.pieces[id].at)
    tab.click(color_of(id).label)
    tab.click("Sweep up {color_of(id).name}")
    wait(200ms)
    expect tab.texts(css(".card-of hgroup p")) == ["Back in your tin"]
    tab.click("Pause")
  }

  tab.resize(568, 320)
  wait(3s)
  layout = layout_of(tab, size)
  expect pins(tab).all(pin => layout.shows(pin))
}
