// The females on the page, and the names that lead from one bird to another.
import shading { Vec2, random, vec2 }
import test_tabs { BrowserTab, becomes_true, css, wait }
import ./life/female { Female }
import ./life/female_profile { shown_in, sum_of, words_for, working_for }
import ./life/forest { Forest }
import ./life/land
import ./life/names { name_of_female, name_of_male }
import ./looking {
  area_of, canvas, color_in_window, draw, go_and_touch, left_in_tin, open_forest, open_on_phone,
  phone, touch, window,
}
import ./page/area { Area }
import ./page/camera { Camera, opening_court }
import ./page/court_framing { view_of_court }
import ./page/mark_tracking { view_of_marks }
import ./page/marks { of_bird }
import ./page/steering { all_the_way_out }
import ./rules/trinkets { Color }

with test_tabs

// She stands in the avenue of the court that the page opens on.
fn first_female(forest: Forest) -> Female {
  forest.females.first_where(her => her.court == opening_court and her.mood == :watching)
    else panic("the first court has no visitor")
}

// Her host, her leader, her last score's male and yesterday's choice are four different males.
fn much_courted(forest: Forest) -> Female { forest.females[31] }

fn title(tab: BrowserTab) -> Text { tab.texts(css(".card-of h2")).join(", ") }

test "a female's card has her bars, her choices and the working of her last score" {
  set_time_limit(32m)
  (tab, forest) = (open_forest(), Forest.settled())
  her = much_courted(forest)
  go_and_touch(tab, her.body.middle())
  wait(1s)
  expect tab.texts(css(".card-of hgroup > *")) == ["Faye Myrtle", "Visiting Ned Cedar"]
  expect tab.texts(css(".summary"))
    == ["Milo Cedar leads today, with 3,130. Yesterday she chose Pip Tamarind."]
  expect tab.texts(css(".verdict"))
    == ["Her last score was 592 + 476 + 162 = 1,230, for Basil Brook as he danced."]

  // Those words are the forest's own.
  leader = forest.courtship.best_for(her.id) else panic("nobody leads")
  verdict = her.verdict else panic("she has scored nothing")
  expect (name_of_male(leader.male), leader.score) == ("Milo Cedar", 3130)
  expect forest.courtship.choices[her.id].map(name_of_male) == "Pip Tamarind"
  expect (name_of_male(verdict.male), verdict.score.total()) == ("Basil Brook", 1230)
  expect tab.texts(css(".earnings span"))
    == shown_in(verdict.score).flat_map(one => [words_for(one), working_for(one)])

  bars = tab.bounding_boxes(css(".bars div"))
  expect bars.map(bar => (bar.height / 0.56).round().to_int_clamped())
    == Color.all.map(color => her.bar(color))
}

test "each name on her card leads to that male, and the focus goes to his card" {
  set_time_limit(32m)
  tab = open_forest()
  go_and_touch(tab, much_courted(Forest.settled()).body.middle())
  wait(200ms)
  name = each("Ned Cedar", "Milo Cedar", "Pip Tamarind", "Basil Brook")
  tab.press_in(name, "enter")
  wait(200ms)
  expect title(tab) == name and tab.is_focused(css(".card-of"))
}

test "on a phone, a touch finds her in an avenue, and a name takes the view to his court" {
  set_time_limit(32m)
  (tab, forest) = (open_on_phone(), Forest.settled())
  (her, stock) = (first_female(forest), left_in_tin(tab))
  at = Camera.new(phone).to_window(her.body.middle())
  tab.finger_down(canvas, F64(at.x), F64(at.y))
  tab.finger_up()
  wait(4s)
  expect title(tab) == name_of_female(her.id)

  around_her = tab.bounding_boxes(css(".panel, .corner")).map(area_of)
  chosen = forest.courtship.choices[her.id] else panic("she chose nobody")
  tab.tap(name_of_male(chosen))
  wait(4s)
  expect title(tab) == name_of_male(chosen) and left_in_tin(tab) == stock
  expect tab.attribute("Pause", "aria-pressed") == "true"

  // The ring around his court is gold or red, and is where the camera should have brought it.
  panels = tab.bounding_boxes(css(".panel, .corner")).map(area_of)
  camera = view_of_court(
    view_of_marks(Camera.new(phone), of_bird(her.body), around_her),
    chosen,
    forest.males[chosen].body.at,
    panels,
  )
  draw(tab)
  ring = List.filled_by(7, k => {
    color_in_window(tab, camera.to_window(land.courts[chosen] + vec2(0, 4)) + vec2(0, F32(k - 3)))
  })

  expect ring.any(color => color.r > 220 and color.b < 170)
}

test "her card and the view follow her to the male she chose, where she celebrates among hearts" {
  set_time_limit(32m)
  tab = open_forest()
  touch(tab, first_female(Forest.settled()).body.middle())
  wait(200ms)
  tab.click("Hurry")
  wait(24s)
  tab.click("Play")
  expect becomes_true(40s, () => tab.has_text(css("hgroup p"), "Celebrating"))
  wait(2s)
  tab.click("Pause")
  chosen = tab.texts(css("hgroup .name"))[0]
  expect tab.texts(css(".summary"))[0].ends_with("Yesterday she chose {chosen}.")

  // This looks all over the part of the window that the panels leave clear.
  draw(tab)
  var hearts = 0
  for k in 0..1500 {
    color = color_in_window(tab, vec2(360, 72) + vec2(random(k), random(k + 5000)) * vec2(270, 396))
    if color.r > 250 and 55 < color.g < 70 and 120 < color.b < 135 { hearts += 1 }
    if hearts == 4 { break }
  }

  expect hearts == 4
}

test "the panel names yesterday's winner, and leads to his card, which has his honors" {
  set_time_limit(32m)
  (tab, forest) = (open_forest(), Forest.settled())
  winner = forest.courtship.winner else panic("nobody won")
  expect tab.texts(css(".winner p")) == ["Yesterday's winner: {name_of_male(winner)}"]
  tab.click(name_of_male(winner))
  wait(200ms)
  expect title(tab) == name_of_male(winner) and forest.courtship.gallery[0].votes == 2
  expect tab.has_text(css(".summary"), "He has been chosen 2 times, and has won 1 day.")
}

test "a spy's card leads to the neighbor that he's spying on" {
  set_time_limit(32m)
  (tab, forest) = (open_forest(), Forest.settled())
  spy = forest.males[opening_court..].first_where(male => male.errand is :spy(_, _))
    else panic("nobody is spying")

  :spy(neighbor, _) = spy.errand else panic("he has stopped")
  go_and_touch(tab, spy.body.middle())
  wait(200ms)
  expect tab.texts(css("hgroup > *"))
    == [name_of_male(spy.id), "Spying on {name_of_male(neighbor)}"]
  tab.click(css("hgroup .name"))
  wait(200ms)
  expect title(tab) == name_of_male(neighbor) and tab.is_focused(css(".card-of"))
}

// It stands just above his bower, when the whole forest is in a window of this size.
fn crown_from_afar(winner: Int, size: Vec2) -> Vec2 {
  all_the_way_out(Camera.new(size)).to_window(land.bower(winner) - vec2(0, 2)) - vec2(0, 24)
}

fn crown_center(tab: BrowserTab) -> Vec2 {
  box = tab.bounding_box(css(".crown"))
  vec2(F32(box.x + box.width / 2.0), F32(box.y + box.height / 2.0))
}

test "with the whole forest in view, a crown marks the winner's bower, and a touch on it finds him" {
  set_time_limit(32m)
  size = each(window, phone)
  tab = if size == phone { open_on_phone() } else { open_forest() }
  winner = Forest.settled().courtship.winner else panic("nobody won")
  tab.click("Show all")
  wait(4s)
  at = crown_from_afar(winner, size)
  expect (crown_center(tab) - at).length() < 1 and tab.bounding_box(css(".crown")).width == 32.0

  tab.point_at(canvas, F64(at.x + 10), F64(at.y - 10))
  tab.pointer_down()
  tab.pointer_up()
  wait(200ms)
  expect title(tab) == name_of_male(winner)
}

// A male may win twice running, so this watches two days end.
test "the crown and the panel pass to each day's winner as that day ends, and not before" {
  set_time_limit(32m)
  (tab, names) = (open_forest(), List.filled_by(240, male => name_of_male(male)))
  var winners = [Forest.settled().courtship.winner else panic("nobody won")].list()
  tab.click("Show all")
  wait(4s)
  tab.click("Hurry")
  for (time, day) in [(24s, 2), (2s, 3), (28s, 3), (2s, 4)] {
    wait(time)
    winner = names.find(tab.texts(css(".winner .name"))[0]) else panic("that's nobody's name")
    if winners.size < day - 1 { winners.push(winner) }
    expect tab.has_text(css(".fashion h2"), "Day {day}") and winner == winners[day - 2]
    expect (crown_center(tab) - crown_from_afar(winner, window)).length() < 1
  }

  expect Set.of(winners).size > 1
}

// The winner's court with its bower, going by his crown and by the bottom of his ring in the
// picture. Those are 24 pixels and 8.9 units apart.
fn winners_court(tab: BrowserTab, size: Vec2) -> Area {
  top = crown_center(tab) + vec2(0, 24)
  for y in reverse 0..size.y.to_int_clamped() {
    color = color_in_window(tab, vec2(top.x, F32(y)))
    if [(255, 224, 138), (255, 106, 85)].has((color.r, color.g, color.b)) {
      scale = (F32(y) - top.y) / 8.9
      return Area { low: top - vec2(3.4, 0.7) * scale, high: top + vec2(3.4, 8.3) * scale }
    }
  }

  panic("his ring isn't in the window")
}

test "three seconds after a touch on the winner's name, all of his court is in view and clear" {
  set_time_limit(32m)
  size = each(phone, vec2(1280, 800), vec2(844, 390))
  tab = if size == phone { open_on_phone() } else { open_forest() }
  tab.resize(size.x.to_int_clamped(), size.y.to_int_clamped())
  tab.click("Play")
  wait(200ms)
  tab.click("Amos Mossbank")
  wait(2900ms)
  draw(tab)

  (court, whole) = (winners_court(tab, size), Area { low: Vec2.zero(), high: size })
  expect whole.holds(court.low) and whole.holds(court.high) and court.size().x > 60
  for box in tab.bounding_boxes(css(".panel, button")) { expect not area_of(box).overlaps(court) }
}
