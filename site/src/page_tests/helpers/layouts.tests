// Windows, and where the panels lie in them. The camera's tests use these without a browser.
import shading { Vec2, vec2 }
import extra/gestures { Motion }
import ../../page/area { Area }
import ../../page/camera { Camera }
import ../../page/steering { after_gesture }

pub const window_sizes = [
  vec2(320, 568), vec2(360, 640), vec2(390, 800), vec2(568, 320), vec2(667, 375), vec2(740, 500),
  vec2(844, 390), vec2(860, 480), vec2(932, 430), vec2(1280, 800),
]

// The panels include the buttons in the corner.
pub data Layout { window: Vec2, panels: List<Area> }

// Each panel is given by its left, top, right and bottom, as a browser once measured them.
fn Layout.of(width: F32, height: F32, edges: [[F32; 4]]) -> Layout {
  panels = edges.map(edge => Area { low: vec2(edge[0], edge[1]), high: vec2(edge[2], edge[3]) })
  Layout { window: vec2(width, height), panels }
}

pub const with_a_males_card = [
  Layout.of(320, 568, [[8, 8, 312, 271], [8, 421, 312, 560], [198, 338, 312, 404]]),
  Layout.of(390, 760, [[8, 8, 382, 271], [8, 613, 382, 752], [268, 530, 382, 596]]),
  Layout.of(568, 320, [[8, 8, 428, 212], [8, 234, 428, 312], [446, 246, 560, 312]]),
  Layout.of(740, 500, [[8, 8, 428, 252], [160, 353, 580, 492], [618, 270, 732, 336]]),
  Layout.of(1280, 800, [
    [14, 14, 324, 349],
    [1036, 14, 1266, 290],
    [357, 696, 923, 786],
    [1152, 720, 1266, 786],
  ]),
]

// These have a story's card or a female's, as tall as it gets before it scrolls.
pub const with_the_tallest_card = [
  on_a_laptop,
  on_a_short_phone,
  Layout.of(320, 380, [[8, 8, 312, 160], [8, 258, 166, 372], [172, 294, 312, 372]]),
  Layout.of(568, 320, [[8, 8, 428, 136], [8, 224, 414, 312], [420, 234, 560, 312]]),
  Layout.of(844, 390, [[8, 8, 428, 164], [8, 294, 428, 382], [696, 304, 836, 382]]),
]

pub const on_a_laptop = Layout.of(1280, 800, [
  [14, 14, 324, 674],
  [1036, 14, 1266, 290],
  [357, 696, 923, 786],
  [1152, 720, 1266, 786],
])

pub const on_a_short_phone =
  Layout.of(375, 553, [[8, 8, 367, 229], [8, 390, 367, 545], [227, 307, 367, 385]])

// Whether an area is in the window and under no panel, with `margin` to spare.
pub fn Layout.shows(self, area: Area, margin: F32 = 0) -> Bool {
  (whole, needed) = (
    Area { low: Vec2.zero(), high: @window },
    Area { low: area.low - margin, high: area.high + margin },
  )
  whole.holds(needed.low)
    and whole.holds(needed.high)
    and not @panels.any(one => one.overlaps(needed))
}

pub fn dragged(camera: Camera, pull: Vec2) -> Camera {
  after_gesture(camera, Motion { x: 0.0, y: 0.0, dx: F64(pull.x), dy: F64(pull.y) })
}

// Whether some drag brings this part of the picture into the window, and out from the panels.
pub fn Layout.shows_after_a_drag(self, camera: Camera, area: Area) -> Bool {
  for k in 0..2500 {
    pull = vec2(F32(k % 50), F32(k / 50)) / 50 * @window - area.low
    if @shows(area.shifted((camera.center - dragged(camera, pull).center) * camera.scale)) {
      return true
    }
  }

  false
}
