import shading { Rgb, Vec2, direction, gray, random, rgb, vec2 }
import test_tabs { BoundingBox, BrowserTab, css, wait }
import ./art/thread
import ./life/forest { Forest }
import ./life/grounds { spot_of }
import ./life/land
import ./life/male_profile { MaleProfile }
import ./life/story { Story }
import ./looking {
  area_of, bare_ground, canvas, center_on, color_at, color_in_window, draw, in_window,
  is_in_plain_sight, is_in_view, is_within, layout_of, left_in_tin, nearest_color, open_forest,
  touch, trinket_color_at, window,
}
import ./page/camera { Camera, opening_court }
import ./rules/trinkets { color_of, kind_of }

with test_tabs

test "touching a trinket lists its owners, and strings beads along its path" {
  set_time_limit(32m)
  (tab, forest) = (open_forest(), Forest.settled())
  (id, from) = stolen_in_view(forest)
  at = forest.grounds.pieces[id].at
  story = Story.of(id, at, forest.grounds)
  touch(tab, at)
  wait(3s)
  expect tab.texts(css(".card-of h2")) == [story.title]
  expect tab.texts(css(".chapters span")) == story.chapters.map(chapter => chapter.words)

  // The camera has moved to fit the path, so the pins say where its last stretch is in the window.
  pins = tab.bounding_boxes(css(".pins .numeral"))
    .map(pin => vec2(F32(pin.x + pin.width / 2.0), F32(pin.y)))
  expect pins.size == story.stops().size
  expect tab.bounding_boxes(css(".pins .numeral"))
    .all(pin => layout_of(tab, window).shows(area_of(pin)))
  scale = (pins[pins.size - 1] - pins[pins.size - 2]).length() / (at - from).length()
  below_pin = vec2(0, 32 + scale * 0.3)
  (start, end) = (pins[pins.size - 2] + below_pin, pins[pins.size - 1] + below_pin)
  draw(tab)
  expect nearest_color(color_in_window(tab, end + scale * 0.1)) == color_of(id)
  beads =
    List.filled_by(20, k => color_in_window(tab, thread.along(start, end, 0.4 + F32(k) * 0.01)))
  expect beads.count(color => min(color.r, min(color.g, color.b)) > 135) >= 4

  tab.set_gpu_drawing(false)
  tab.press("escape")
  expect tab.count(css(".pins .numeral")) == 0 and tab.count(css(".card-of")) == 0
}

// A trinket whose last theft is all in view, and the place that it was taken from.
fn stolen_in_view(forest: Forest) -> (Int, Vec2) {
  for id, entry in forest.grounds.society.ledger.entries {
    deed = entry.history.last() else continue
    (piece, from) = (forest.grounds.pieces[id], spot_of(deed.occasion))
    is_beside_panels = in_window(piece.at).x > 370 and in_window(piece.at).y < 460
    if deed.is_theft()
        and entry.place is :court(_)
        and is_beside_panels
        and is_in_view(from)
        and is_in_plain_sight(forest, piece) {
      return (id, from)
    }
  }

  panic("nothing in view was stolen")
}

test "the panel names the prize color, and a flood of yesterday's ends its reign" {
  set_time_limit(32m)
  (tab, forest) = (open_forest(), Forest.settled())
  votes = forest.fashion.polls.last()?.votes else panic("there's no poll")
  expect tab.texts(css(".fashion h2")) == ["Day 2: blue is prized"]
  expect tab.texts(css(".fashion .hint")) == ["{votes[0]} of 240 males like it best."]

  tab.click("Find the most stolen thing")
  wait(200ms)
  thefts =
    forest.grounds.society.ledger.entries.map(entry => entry.history.count(deed => deed.is_theft()))
  expect tab.count(css(".chapters .theft")) == thefts.max()

  tab.click("Flood with yesterday's blue")
  wait(200ms)
  tab.click("Hurry")
  wait(8s)
  heading = tab.texts(css(".fashion h2"))[0]
  expect heading.starts_with("Day 2: ") and not heading.contains("blue")
}

test "touching a bower introduces its owner, and rings his court" {
  set_time_limit(32m)
  (tab, forest) = (open_forest(), Forest.settled())
  profile = MaleProfile.of(forest.males[opening_court], forest.grounds, forest.courtship)
  touch(tab, land.bower(opening_court) - vec2(1, 1))
  wait(200ms)
  expect tab.texts(css(".card-of hgroup > *")) == [profile.name, "Dancing for a visitor"]
  expect tab.texts(css(".pursuits dd")) == profile.time_shares.map(share => "{share}%")
  expect tab.has_text(css(".summary"), "He prizes {profile.favorite.name}")
  expect tab.has_text(css(".summary"), "His court is guarded.")

  draw(tab)
  ring = color_at(tab, land.courts[opening_court] + vec2(0, 4))
  expect ring.r > 220 and ring.g > 190 and ring.b < 170
}

test "on a phone the panels fit, and leave the middle of the forest clear" {
  set_time_limit(32m)
  tab = open_forest()
  tab.resize(390, 800)
  wait(200ms)
  for box in tab.bounding_boxes(css(".panel")) {
    expect box.x >= 0.0 and box.x + box.width <= 390.0
    expect box.y + box.height < 260.0 or box.y > 600.0
  }

  expect not tab.bounding_box(css(".corner")).overlaps(tab.bounding_box(css(".tray")))
  tab.click("Show all")
  wait(4s)
  expect tab.is_disabled("Zoom out")
}

test "on a phone that's turned sideways, a male's card holds all of its figures" {
  set_time_limit(32m)
  tab = open_forest()
  touch(tab, land.bower(opening_court) - vec2(1, 1))
  wait(200ms)
  tab.resize(844, 390)
  expect is_within(tab.bounding_box(css(".pursuits")), tab.bounding_box(css(".card-of")))
}
