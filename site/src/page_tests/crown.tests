// The crown on the page, and what a touch on it does.
import shading { Vec2, vec2 }
import test_tabs { BrowserTab, css, wait }
import ../life/forest { Forest }
import ../life/land
import ../life/names { name_of_male }
import ../page/camera { Camera }
import ../page/steering { all_the_way_out }
import ../rules/places { MaleId }
import ./helpers/reading { areas_of, card_title, is_pressed, left_in_tin, middle_of }
import ./helpers/tabs { open_forest, open_in, phone, window }
import ./helpers/touches { click_at, drag_finger, tap_at }
import ./opening

// helpers/tabs.tests says why each test has a time limit.
with test_tabs

const crown = css(".crown")

// It stands just above his bower, when the whole forest is in a window of this size.
fn crown_from_afar(winner: MaleId, size: Vec2) -> Vec2 {
  all_the_way_out(Camera.new(size)).to_window(land.bower(winner) - vec2(0, 2)) - vec2(0, 24)
}

test "with the whole forest in view, a crown marks the winner's bower, and a touch on it finds him" {
  set_time_limit(5m)
  size = each(window, phone)
  tab = open_in(size, has_touch_screen: size == phone)
  winner = opening.winners_id(Forest.settled())
  tab.click("Show all")
  wait(4s)
  at = crown_from_afar(winner, size)
  expect (middle_of(tab, crown) - at).length() < 1 and tab.bounding_box(crown).width == 32.0

  click_at(tab, at + vec2(10, -10))
  wait(200ms)
  expect card_title(tab) == name_of_male(winner)
}

// A male may win twice running, so this watches two days end.
test "the crown and the panel pass to each day's winner as that day ends, and not before" {
  // It waits out two days.
  set_time_limit(15m)
  (tab, names) = (open_forest(), List.filled_by(240, male => name_of_male(male)))
  var winners = [opening.winners_id(Forest.settled())].list()
  tab.click("Show all")
  wait(4s)
  tab.click("Hurry")
  for (time, day) in [(24s, 2), (2s, 3), (28s, 3), (2s, 4)] {
    wait(time)
    winner = names.find(tab.texts(css(".winner .name"))[0]) else panic("that's nobody's name")
    if winners.size < day - 1 { winners.push(winner) }
    expect tab.has_text(css(".fashion h2"), "Day {day}") and winner == winners[day - 2]
    expect (middle_of(tab, crown) - crown_from_afar(winner, window)).length() < 1
  }

  expect Set.of(winners).size > 1
}

test "the crown turns faint only while it lies over the trinket whose story is open" {
  set_time_limit(5m)
  (size, is_over) = each((opening.window_where_crown_hides_trophy, true), (window, false))
  tab = open_in(size, has_touch_screen: true)
  tab.tap("Find the trophy")
  wait(3s)
  expect tab.count(css(".crown.faint")) == if is_over { 1 } else { 0 }
  tab.tap("Close")
  expect tab.count(css(".crown:not(.faint)")) == 1
}

// ## Among the panels

// The tin's count doesn't show in so short a window.
fn show_all_sideways(tab: BrowserTab) {
  tab.resize(667, 375)
  tab.tap("Show all")
  wait(4s)
}

// It takes three strokes to stay in the window, and each begins with a swerve so as to be no tap.
fn drag(tab: BrowserTab, pull: Vec2) {
  start = vec2(500, 150)
  for _ in 0..3 {
    drag_finger(tab, start, [start - vec2(30, 0), start + pull / 3])
  }

  wait(100ms)
}

fn drag_crown(tab: BrowserTab, to: Vec2) {
  drag(tab, to - middle_of(tab, crown))
  expect (middle_of(tab, crown) - to).length() < 1
}

// The touch has to open the winner's card, and leave the forest paused.
fn check_touch(tab: BrowserTab, at: Vec2) {
  winner = tab.texts(css(".winner .name"))
  tap_at(tab, at)
  wait(200ms)
  expect tab.texts(css(".card-of h2")) == winner
  expect is_pressed(tab, "Pause")
}

test "the crown goes beneath the fashion panel, and once it's dragged out a touch finds the winner" {
  set_time_limit(5m)
  tab = open_in(vec2(667, 600), has_touch_screen: true)
  stock = left_in_tin(tab)
  show_all_sideways(tab)
  drag_crown(tab, middle_of(tab, "Flood with yesterday's blue"))

  // A test can't read what's drawn on top. It's in a layer like the pins', which the panels follow.
  expect tab.count(css("[class=pins]:has(.crown) ~ .column .fashion")) == 1

  drag_crown(tab, vec2(500, 200))
  check_touch(tab, vec2(500, 200))
  tab.resize(667, 600)
  expect left_in_tin(tab) == stock
}

// These are its middle, its white rim and its point.
const parts = [vec2(0, 0), vec2(17, 0), vec2(0, -17), vec2(-12, 12), vec2(0, 24)]

test "wherever any part of the crown can be seen, a touch on it finds the winner and does no more" {
  // It drags the crown to some fifteen places, and waits for the view after each.
  set_time_limit(15m)
  tab = open_in(vec2(667, 600), has_touch_screen: true)
  stock = left_in_tin(tab)
  show_all_sideways(tab)

  // It shows just beside each panel and each group of buttons, and in the gaps between them.
  solid = areas_of(tab, ".panel, .corner .segmented, .zooming > *")
  spots = solid.flat_map(area => {
    middle = (area.low + area.high) / 2
    [
      vec2(area.low.x - 3, middle.y),
      vec2(area.high.x + 3, middle.y),
      vec2(middle.x, area.low.y - 3),
      vec2(middle.x, area.high.y + 3),
    ].list()
  })

  for k, spot in spots.filter(spot => spot.y > 40 and not solid.any(area => area.holds(spot))) {
    drag_crown(tab, spot - parts[k % parts.size])
    check_touch(tab, spot)
    tab.tap("Close")
    tab.tap("Show all")
    wait(3s)
  }

  // At the window's top it's drawn lower than usual.
  drag_crown(tab, vec2(500, 60))
  drag(tab, vec2(0, -68))
  check_touch(tab, middle_of(tab, crown))
  tab.resize(667, 600)
  expect left_in_tin(tab) == stock
}
