// The females on the page, and the names that lead from one bird to another.
import shading { Vec2, random, vec2 }
import test_tabs { BrowserTab, becomes_true, css, wait }
import ./life/forest { Forest }
import ./life/land
import ./life/names { name_of_female, name_of_male }
import ./looking {
  area_of, canvas, color_in_window, draw, go_and_touch, left_in_tin, open_forest, open_on_phone,
  phone, touch, window,
}
import ./page/area { Area }
import ./page/camera { Camera, opening_court }
import ./page/steering { all_the_way_out }

with test_tabs

fn title(tab: BrowserTab) -> Text { tab.texts(css(".card-of h2")).join(", ") }

// It stands just above his bower, when the whole forest is in a window of this size.
fn crown_from_afar(winner: Int, size: Vec2) -> Vec2 {
  all_the_way_out(Camera.new(size)).to_window(land.bower(winner) - vec2(0, 2)) - vec2(0, 24)
}

fn crown_center(tab: BrowserTab) -> Vec2 {
  box = tab.bounding_box(css(".crown"))
  vec2(F32(box.x + box.width / 2.0), F32(box.y + box.height / 2.0))
}

test "with the whole forest in view, a crown marks the winner's bower, and a touch on it finds him" {
  set_time_limit(32m)
  size = each(window, phone)
  tab = if size == phone { open_on_phone() } else { open_forest() }
  winner = Forest.settled().courtship.winner else panic("nobody won")
  tab.click("Show all")
  wait(4s)
  at = crown_from_afar(winner, size)
  expect (crown_center(tab) - at).length() < 1 and tab.bounding_box(css(".crown")).width == 32.0

  tab.point_at(canvas, F64(at.x + 10), F64(at.y - 10))
  tab.pointer_down()
  tab.pointer_up()
  wait(200ms)
  expect title(tab) == name_of_male(winner)
}

// A male may win twice running, so this watches two days end.
test "the crown and the panel pass to each day's winner as that day ends, and not before" {
  set_time_limit(32m)
  (tab, names) = (open_forest(), List.filled_by(240, male => name_of_male(male)))
  var winners = [Forest.settled().courtship.winner else panic("nobody won")].list()
  tab.click("Show all")
  wait(4s)
  tab.click("Hurry")
  for (time, day) in [(24s, 2), (2s, 3), (28s, 3), (2s, 4)] {
    wait(time)
    winner = names.find(tab.texts(css(".winner .name"))[0]) else panic("that's nobody's name")
    if winners.size < day - 1 { winners.push(winner) }
    expect tab.has_text(css(".fashion h2"), "Day {day}") and winner == winners[day - 2]
    expect (crown_center(tab) - crown_from_afar(winner, window)).length() < 1
  }

  expect Set.of(winners).size > 1
}

// The winner's court with its bower, going by his crown and by the bottom of his ring in the
// picture. Those are 24 pixels and 8.9 units apart.
fn winners_court(tab: BrowserTab, size: Vec2) -> Area {
  top = crown_center(tab) + vec2(0, 24)
  for y in reverse 0..size.y.to_int_clamped() {
    color = color_in_window(tab, vec2(top.x, F32(y)))
    if [(255, 224, 138), (255, 106, 85)].has((color.r, color.g, color.b)) {
      scale = (F32(y) - top.y) / 8.9
      return Area { low: top - vec2(3.4, 0.7) * scale, high: top + vec2(3.4, 8.3) * scale }
    }
  }

  panic("his ring isn't in the window")
}

test "three seconds after a touch on the winner's name, all of his court is in view and clear" {
  set_time_limit(32m)
  size = each(phone, vec2(1280, 800), vec2(844, 390))
  tab = if size == phone { open_on_phone() } else { open_forest() }
  tab.resize(size.x.to_int_clamped(), size.y.to_int_clamped())
  tab.click("Play")
  wait(200ms)
  tab.click("Amos Mossbank")
  wait(2900ms)
  draw(tab)

  (court, whole) = (winners_court(tab, size), Area { low: Vec2.zero(), high: size })
  expect whole.holds(court.low) and whole.holds(court.high) and court.size().x > 60
  for box in tab.bounding_boxes(css(".panel, button")) { expect not area_of(box).overlaps(court) }
}
