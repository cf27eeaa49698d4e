import shading { Rgb, Vec2, direction, gray, random, rgb, vec2 }
import test_tabs { BoundingBox, BrowserTab, css, wait }
import ./life/land
import ./looking {
  area_of, bare_ground, canvas, center_on, color_at, color_in_window, draw, in_window,
  is_in_plain_sight, is_in_view, is_within, layout_of, left_in_tin, nearest_color, open_forest,
  touch, trinket_color_at, window,
}
import ./page/camera { Camera, opening_court }

with test_tabs

test "on a phone the panels fit, and leave the middle of the forest clear" {
  set_time_limit(32m)
  tab = open_forest()
  tab.resize(390, 800)
  wait(200ms)
  for box in tab.bounding_boxes(css(".panel")) {
    expect box.x >= 0.0 and box.x + box.width <= 390.0
    expect box.y + box.height < 260.0 or box.y > 600.0
  }

  expect not tab.bounding_box(css(".corner")).overlaps(tab.bounding_box(css(".tray")))
  tab.click("Show all")
  wait(4s)
  expect tab.is_disabled("Zoom out")
}

test "on a phone that's turned sideways, a male's card holds all of its figures" {
  set_time_limit(32m)
  tab = open_forest()
  touch(tab, land.bower(opening_court) - vec2(1, 1))
  wait(200ms)
  tab.resize(844, 390)
  expect is_within(tab.bounding_box(css(".pursuits")), tab.bounding_box(css(".card-of")))
}
