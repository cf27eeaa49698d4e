// A female's card, and the names on it that lead to males.
import shading { random, vec2 }
import test_tabs { becomes_true, css, wait }
import ../life/female_profile { shown_in, words_for, working_for }
import ../life/forest { Forest }
import ../life/land
import ../life/names { name_of_female, name_of_male }
import ../page/camera { Camera }
import ../page/court_framing { view_of_court }
import ../page/mark_tracking { view_of_marks }
import ../page/marks { of_bird }
import ../rules/trinkets { Color }
import ./helpers/picture { color_in_window, draw }
import ./helpers/reading { areas_of, card_title, is_pressed, left_in_tin }
import ./helpers/tabs { open_forest, open_on_phone, phone }
import ./helpers/touches { go_and_touch, tap_at, touch }
import ./opening

// helpers/tabs.tests says why each test has a time limit.
with test_tabs

test "a female's card has her bars, her choices and the working of her last score" {
  set_time_limit(5m)
  (tab, forest) = (open_forest(), Forest.settled())
  her = forest.females[opening.courted]
  go_and_touch(tab, her.body.middle())
  wait(1s)
  expect tab.texts(css(".card-of hgroup > *")) == [opening.her_name, "Visiting {opening.her_host}"]
  lead = "{opening.her_leader} leads today, with {opening.her_leaders_score.with_commas()}."
  expect tab.texts(css(".summary")) == ["{lead} Yesterday she chose {opening.her_choice}."]
  sum = "{opening.her_last_sum} = {opening.her_last_score.with_commas()}"
  expect tab.texts(css(".verdict"))
    == ["Her last score was {sum}, for {opening.her_last_male} as he danced."]

  verdict = her.verdict else panic("she has scored nothing")
  expect tab.texts(css(".earnings span"))
    == shown_in(verdict.score).flat_map(one => [words_for(one), working_for(one)])

  bars = tab.bounding_boxes(css(".bars div"))
  expect bars.map(bar => (bar.height / 0.56).round().to_int_clamped())
    == Color.all.map(color => her.bar(color))
}

test "each name on her card leads to that male, and the focus goes to his card" {
  set_time_limit(5m)
  tab = open_forest()
  go_and_touch(tab, Forest.settled().females[opening.courted].body.middle())
  wait(200ms)
  name = each(opening.her_host, opening.her_leader, opening.her_choice, opening.her_last_male)
  tab.press_in(name, "enter")
  wait(200ms)
  expect card_title(tab) == name and tab.is_focused(css(".card-of"))
}

test "on a phone, a touch finds her in an avenue, and a name takes the view to his court" {
  set_time_limit(5m)
  (tab, forest) = (open_on_phone(), Forest.settled())
  (her, stock) = (opening.visiting_female(forest), left_in_tin(tab))
  tap_at(tab, Camera.new(phone).to_window(her.body.middle()))
  wait(4s)
  expect card_title(tab) == name_of_female(her.id)

  around_her = areas_of(tab, ".panel, .corner")
  chosen = forest.courtship.choices[her.id] else panic("she chose nobody")
  tab.tap(name_of_male(chosen))
  wait(4s)
  expect card_title(tab) == name_of_male(chosen) and left_in_tin(tab) == stock
  expect is_pressed(tab, "Pause")

  // The ring around his court is gold or red, and is where the camera should have brought it.
  panels = areas_of(tab, ".panel, .corner")
  on_her = view_of_marks(Camera.new(phone), of_bird(her.body), around_her)
  camera = view_of_court(on_her, chosen, forest.males[chosen].body.at, panels)
  draw(tab)
  ring = List.filled_by(7, k => {
    color_in_window(tab, camera.to_window(land.courts[chosen] + vec2(0, 4)) + vec2(0, F32(k - 3)))
  })

  expect ring.any(color => color.r > 220 and color.b < 170)
}

test "her card and the view follow her to the male she chose, where she celebrates among hearts" {
  // It waits out a day, and then reads the picture a pixel at a time.
  set_time_limit(15m)
  tab = open_forest()
  touch(tab, opening.visiting_female(Forest.settled()).body.middle())
  wait(200ms)
  tab.click("Hurry")
  wait(24s)
  tab.click("Play")
  expect becomes_true(40s, () => tab.has_text(css("hgroup p"), "Celebrating"))
  wait(2s)
  tab.click("Pause")
  chosen = tab.texts(css("hgroup .name"))[0]
  expect tab.texts(css(".summary"))[0].ends_with("Yesterday she chose {chosen}.")

  // This looks all over the part of the window that the panels leave clear.
  draw(tab)
  var hearts = 0
  for k in 0..1500 {
    color = color_in_window(tab, vec2(360, 72) + vec2(random(k), random(k + 5000)) * vec2(270, 396))
    if color.r > 250 and 55 < color.g < 70 and 120 < color.b < 135 { hearts += 1 }
    if hearts == 4 { break }
  }

  expect hearts == 4
}
