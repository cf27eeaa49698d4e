// The females on the page, and the names that lead from one bird to another.
import shading { Vec2, random, vec2 }
import test_tabs { BrowserTab, becomes_true, css, wait }
import ./life/forest { Forest }
import ./life/land
import ./life/names { name_of_female, name_of_male }
import ./looking {
  area_of, canvas, color_in_window, draw, go_and_touch, left_in_tin, open_forest, open_on_phone,
  phone, touch, window,
}
import ./page/area { Area }
import ./page/camera { Camera, opening_court }
import ./page/steering { all_the_way_out }

with test_tabs

fn title(tab: BrowserTab) -> Text { tab.texts(css(".card-of h2")).join(", ") }

// The winner's court with its bower, going by his crown and by the bottom of his ring in the
// picture. Those are 24 pixels and 8.9 units apart.
fn winners_court(tab: BrowserTab, size: Vec2) -> Area {
  top = crown_center(tab) + vec2(0, 24)
  for y in reverse 0..size.y.to_int_clamped() {
    color = color_in_window(tab, vec2(top.x, F32(y)))
    if [(255, 224, 138), (255, 106, 85)].has((color.r, color.g, color.b)) {
      scale = (F32(y) - top.y) / 8.9
      return Area { low: top - vec2(3.4, 0.7) * scale, high: top + vec2(3.4, 8.3) * scale }
    }
  }

  panic("his ring isn't in the window")
}

test "three seconds after a touch on the winner's name, all of his court is in view and clear" {
  set_time_limit(32m)
  size = each(phone, vec2(1280, 800), vec2(844, 390))
  tab = if size == phone { open_on_phone() } else { open_forest() }
  tab.resize(size.x.to_int_clamped(), size.y.to_int_clamped())
  tab.click("Play")
  wait(200ms)
  tab.click("Amos Mossbank")
  wait(2900ms)
  draw(tab)

  (court, whole) = (winners_court(tab, size), Area { low: Vec2.zero(), high: size })
  expect whole.holds(court.low) and whole.holds(court.high) and court.size().x > 60
  for box in tab.bounding_boxes(css(".panel, button")) { expect not area_of(box).overlaps(court) }
}

fn crown_center(tab: BrowserTab) -> Vec2 {
  box = tab.bounding_box(css(".crown"))
  vec2(F32(box.x + box.width / 2.0), F32(box.y + box.height / 2.0))
}
