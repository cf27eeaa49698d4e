// What the viewer does on the forest, with the mouse or a finger.
import shading { Vec2 }
import test_tabs { BrowserTab }
import ../../page/camera { Camera }
import ./tabs { canvas, window }

// ## At points in the window

pub fn mouse_down(tab: BrowserTab, at: Vec2) {
  tab.point_at(canvas, F64(at.x), F64(at.y))
  tab.pointer_down()
}

pub fn click_at(tab: BrowserTab, at: Vec2) {
  mouse_down(tab, at)
  tab.pointer_up()
}

pub fn drag_mouse(tab: BrowserTab, from: Vec2, to: Vec2) {
  mouse_down(tab, from)
  tab.point_at(canvas, F64(to.x), F64(to.y))
  tab.pointer_up()
}

pub fn finger_down(tab: BrowserTab, at: Vec2, finger: Int = 1) {
  tab.finger_down(canvas, F64(at.x), F64(at.y), finger: finger)
}

pub fn tap_at(tab: BrowserTab, at: Vec2) { drag_finger(tab, at, []) }

pub fn drag_finger(tab: BrowserTab, from: Vec2, through: [Vec2]) {
  finger_down(tab, from)
  for at in through { tab.finger_move(canvas, F64(at.x), F64(at.y)) }
  tab.finger_up()
}

// ## At points of the forest, in the view that `open_forest` gives

pub fn in_window(at: Vec2) -> Vec2 { Camera.new(window).to_window(at) }

pub fn touch(tab: BrowserTab, at: Vec2) { click_at(tab, in_window(at)) }

// Drags the forest until this far-off point is in the middle of the window.
pub fn center_on(tab: BrowserTab, at: Vec2) {
  pull = (window / 2 - in_window(at)) / 20
  for _ in 0..20 { drag_mouse(tab, window / 2, window / 2 + pull) }
}

pub fn go_and_touch(tab: BrowserTab, at: Vec2) {
  center_on(tab, at)
  click_at(tab, window / 2)
}
