// The trophy on the page: its button, its story and its rays.
import shading { Vec2, direction }
import test_tabs { BrowserTab, css, open_tab, wait }
import ../life/forest { Forest }
import ../page/camera { Camera }
import ../page/steering { all_the_way_out }
import ../rules/trinkets { color_of }
import ./helpers/layouts { dragged }
import ./helpers/picture { color_in_window, draw, nearest_color }
import ./helpers/reading { is_pressed, left_in_tin, shows_story }
import ./helpers/tabs { open_forest, open_on_phone, window }
import ./helpers/touches { center_on, click_at, in_window }
import ./opening

// helpers/tabs.tests says why each test has a time limit.
with test_tabs

test "on a phone, a touch or the keys alone open the trophy's story, and nothing is scattered" {
  set_time_limit(5m)
  (tab, forest) = (open_on_phone(), Forest.settled())
  (id, stock) = (opening.trophy(forest), left_in_tin(tab))
  if each(true, false) {
    tab.tap("Find the trophy")
  } else {
    for _ in 0..6 { tab.press("tab") }
    expect tab.is_focused("Find the trophy")
    tab.press("enter")
  }

  wait(1s)
  expect shows_story(tab, id, forest)
  expect tab.texts(css(".fame")) == ["The trophy: {opening.winner}'s centerpiece on Day 1."]
  expect tab.is_focused(css(".card-of"))
  expect left_in_tin(tab) == stock and is_pressed(tab, "Pause")
}

test "as the day ends, the old trophy's story loses its fame, and the panel finds the new one" {
  set_time_limit(5m)
  tab = open_forest()
  tab.click("Find the trophy")
  tab.click("Hurry")
  wait(24s)
  expect tab.has_text(css(".fashion h2"), "Day 2") and tab.count(css(".fame")) == 1
  wait(2s)
  tab.click("Pause")
  expect tab.has_text(css(".fashion h2"), "Day 3") and tab.count(css(".fame")) == 0

  tab.click("Find the trophy")
  wait(200ms)
  winner = tab.texts(css(".winner .name"))[0]
  expect tab.texts(css(".fame")) == ["The trophy: {winner}'s centerpiece on Day 2."]
}

// How many of 12 points on a circle in the window have the mark's gold.
fn gold_around(tab: BrowserTab, at: Vec2, radius: F32) -> Int {
  List
    .filled_by(12, k => color_in_window(tab, at + direction(F32(k) * 0.52) * radius))
    .count(color => color.r > 225 and 180 < color.g < 235 and color.b < 170)
}

test "the trophy is ringed with gold, near or far, and a touch in the ring opens its story" {
  set_time_limit(5m)
  (tab, forest) = (open_forest(), Forest.settled())
  id = opening.trophy(forest)
  lies = forest.grounds.pieces[id].at
  center_on(tab, lies)
  draw(tab)
  expect gold_around(tab, window / 2, Camera.new(window).scale * 0.5) == 12
  expect nearest_color(color_in_window(tab, window / 2 + 2)) == color_of(id)

  tab.set_gpu_drawing(false)
  tab.click("Show all")
  wait(4s)
  draw(tab)
  at = all_the_way_out(dragged(Camera.new(window), window / 2 - in_window(lies))).to_window(lies)
  expect gold_around(tab, at, 9) >= 9

  tab.set_gpu_drawing(false)
  click_at(tab, at + opening.uncrowned_part_of_ring)
  wait(200ms)
  expect tab.count(css(".fame")) == 1
}

// With no GPU there's no forest, which is the only quick way to have no trophy. The panel is
// hidden.
test "with no trophy, the panel has no offer to find one" {
  set_time_limit(5m)
  has_trophy = each(true, false)
  tab = if has_trophy { open_forest() } else { open_tab("/") }
  wait(500ms)
  expect tab.count(css(".offers button")) == if has_trophy { 3 } else { 1 }
}
