// Helpers for the tests that look at the page. It opens paused, so a test can build the same forest
// for itself, and know where everything ought to be.
import shading { Vec2, direction, vec2, vec3 }
import test_tabs { BoundingBox, BrowserTab, TestColor, css, open_blank_tab, wait }
import ./life/body { Body }
import ./life/forest { Forest }
import ./life/grounds { Piece }
import ./life/land
import ./page/area { Area }
import ./page/camera { Camera, opening_court }
import ./page_tests/helpers/layouts { Layout }
import ./rules/trinkets { Color }

pub const window = vec2(900, 600)
pub const canvas = css("main > canvas")

pub fn open_forest() -> BrowserTab { open_in(900, 600, has_touch_screen: false) }

pub const phone = vec2(390, 760)

pub fn open_on_phone() -> BrowserTab { open_in(390, 760, has_touch_screen: true) }

pub fn open_in(width: Int, height: Int, has_touch_screen: Bool) -> BrowserTab {
  tab = open_blank_tab()
  if has_touch_screen { tab.add_touch_screen() }
  tab.add_gpu()
  tab.set_gpu_drawing(false)
  tab.resize(width, height)
  tab.set_reduced_motion(true)
  tab.set_frame_rate(10)
  tab.visit("/")
  wait(500ms)
  tab
}

// Drawing is slow in a test, so it's done only when there's something to look for.
pub fn draw(tab: BrowserTab) {
  tab.set_gpu_drawing(true)
  wait(100ms)
}

// Where a point of the forest is, until the camera is moved.
pub fn in_window(at: Vec2) -> Vec2 { Camera.new(window).to_window(at) }

pub fn is_in_view(at: Vec2) -> Bool {
  ((in_window(at) - window / 2) / window).max_abs_component() < 0.44
}

pub fn color_in_window(tab: BrowserTab, at: Vec2) -> TestColor {
  tab.color_at(canvas, F64(at.x), F64(at.y))
}

pub fn color_at(tab: BrowserTab, at: Vec2) -> TestColor { color_in_window(tab, in_window(at)) }

// This looks a little off the middle, where a blossom is pale and a button has holes.
pub fn trinket_color_at(tab: BrowserTab, at: Vec2) -> Color {
  nearest_color(color_at(tab, at + 0.1))
}

// The trinket color that's most like this one, however brightly it's lit.
pub fn nearest_color(seen: TestColor) -> Color {
  hue = vec3(F32(seen.r), F32(seen.g), F32(seen.b)).normalize_or_zero()
  nearest = Color.all.max_by(color => {
    pure = vec3(F32(color.hex >> 16), F32((color.hex >> 8) & 255), F32(color.hex & 255))
    pure.normalize_or_zero().dot(hue)
  })

  nearest else panic("there are no colors")
}

// Whether a trinket has landed, and no bird is in front of it.
pub fn is_in_plain_sight(forest: Forest, piece: Piece) -> Bool {
  is_in_view(piece.at)
    and piece.progress(forest.grounds.now) == 1
    and forest.females.all(female => is_clear_of(female.body, piece.at))
    and forest.males.all(male => is_clear_of(male.body, piece.at))
}

fn is_clear_of(body: Body, at: Vec2) -> Bool { (body.middle() - at).length() > 1.6 }

pub fn touch(tab: BrowserTab, at: Vec2) {
  tab.point_at(canvas, F64(in_window(at).x), F64(in_window(at).y))
  tab.pointer_down()
  tab.pointer_up()
}

// Drags the forest until this far-off point is in the middle of the window.
pub fn center_on(tab: BrowserTab, at: Vec2) {
  pull = (window / 2 - in_window(at)) / 20
  for _ in 0..20 {
    tab.point_at(canvas, 450.0, 300.0)
    tab.pointer_down()
    tab.point_at(canvas, F64(450 + pull.x), F64(300 + pull.y))
    tab.pointer_up()
  }
}

// Touches a point that's too far off to be in view when the page opens.
pub fn go_and_touch(tab: BrowserTab, at: Vec2) {
  center_on(tab, at)
  touch(tab, Camera.new(window).center)
}

// A point near the middle of the window with nothing on it.
pub fn bare_ground(forest: Forest, away_from: Vec2? = none) -> Vec2 {
  for k in 0..60 {
    at = land.courts[opening_court] + direction(F32(k)) * 5.6
    if away_from is some(other) and (at - other).length() < 6 { continue }
    if (land.bower(land.nearest_court(at)) - at).length() < 2.5 { continue }
    is_empty = land.clearance(at) > 1.5 and forest.grounds.loose_near(at, 1).is_empty()
    if is_empty and forest.males.all(male => (male.body.at - at).length() > 4) { return at }
  }

  panic("the ground is crowded")
}

pub fn left_in_tin(tab: BrowserTab) -> Int {
  tab.texts(css(".stock"))[0].cut(' ').0.replace(",", "").to_int() else panic("no number")
}

pub fn area_of(box: BoundingBox) -> Area {
  low = vec2(F32(box.x), F32(box.y))
  Area { low, high: low + vec2(F32(box.width), F32(box.height)) }
}

pub fn layout_of(tab: BrowserTab, size: Vec2) -> Layout {
  Layout { window: size, panels: tab.bounding_boxes(css(".panel, .corner button")).map(area_of) }
}

pub fn is_within(inner: BoundingBox, outer: BoundingBox) -> Bool {
  outer.x <= inner.x <= inner.x + inner.width <= outer.x + outer.width
    and outer.y <= inner.y <= inner.y + inner.height <= outer.y + outer.height
}
