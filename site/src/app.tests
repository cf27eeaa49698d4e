import shading { vec2 }
import test_tabs { css, wait }
import ./life/forest { Forest }
import ./life/land
import ./looking {
  canvas, color_at, draw, is_in_plain_sight, is_in_view, open_forest, trinket_color_at,
}
import ./page/camera { first_court }
import ./rules/trinkets { color_of }

with test_tabs

test "a court is dark earth, with a pale bower behind it and its trinkets in their slots" {
  set_time_limit(2m)
  (tab, forest) = (open_forest(), Forest.settled())
  draw(tab)
  court = color_at(tab, land.courts[first_court] + vec2(0, 2.8))
  expect 70 > court.r > court.g > court.b > 5
  expect color_at(tab, land.bower(first_court) + vec2(1.15, -1)).r > 90

  shown = forest.grounds.in_court(first_court)
    .filter(id => is_in_plain_sight(forest, forest.grounds.pieces[id]))
  expect shown.size > 15
  for id in shown {
    expect trinket_color_at(tab, forest.grounds.pieces[id].at) == color_of(id)
  }
}

test "a male is drawn in dark blue where he stands" {
  set_time_limit(2m)
  (tab, forest) = (open_forest(), Forest.settled())
  draw(tab)
  standing = forest.males.filter(male => male.body.height < 0.01 and is_in_view(male.body.at))
  expect standing.size >= 2
  for male in standing {
    breast = color_at(tab, male.body.at - vec2(0, 0.55))
    expect breast.b > breast.r + 20 and breast.b > breast.g + 20 and breast.g < 90
  }
}

test "a drag carries the forest with it" {
  set_time_limit(2m)
  tab = open_forest()
  draw(tab)
  before = tab.color_at(canvas, 450.0, 300.0)
  tab.set_gpu_drawing(false)
  tab.point_at(canvas, 450.0, 300.0)
  tab.pointer_down()
  tab.point_at(canvas, 350.0, 250.0)
  tab.pointer_up()
  draw(tab)
  after = tab.color_at(canvas, 350.0, 250.0)
  expect (after.r - before.r).abs() + (after.g - before.g).abs() + (after.b - before.b).abs() < 10
}

test "the forest is drawn again after the GPU has been lost" {
  set_time_limit(2m)
  tab = open_forest()
  tab.lose_gpu(missing_for: 3s)
  wait(2500ms)
  expect tab.is_visible("This page needs a browser that has WebGPU.")
  wait(4s)
  draw(tab)
  expect tab.count(css("[role=alert]", showing: "WebGPU")) == 0
  expect color_at(tab, land.bower(first_court) + vec2(1.15, -1)).r > 90
}
