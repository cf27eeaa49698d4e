// The part of the forest that the window shows. Places in the window are in CSS pixels.
import shading { Camera2d, Vec2, clamp, vec2 }
import extra/gestures { Motion }
import ../art/brush { Lens }
import ../life/land
import ../rules/places { BirdId }
import ./clearing { Area, roomiest }

// A scale is in pixels for each of the forest's units.
const closest: F32 = 130
const comfortable: F32 = 20

// The view can always go this far past the forest's edge.
const margin: F32 = 12

// Below this width, style.css stacks the panels at the top and the bottom.
const narrow_window: F32 = 860

// The view opens on a court that has blue in it, and a visitor.
pub const first_court = 125

pub type Camera { pub readonly center: Vec2, pub readonly scale: F32, pub readonly window: Vec2 }

// It starts with a few courts in view, whatever the window's size.
pub fn Camera.new(window: Vec2) -> Camera {
  scale = (window.x * window.y).sqrt() / 29
  Camera { center: land.courts[first_court] - vec2(0, 0.5), scale, window }.in_bounds()
}

pub fn Camera.resized(self, window: Vec2) -> Camera { Camera { ..self, window }.in_bounds() }

fn Camera.farthest(self) -> F32 {
  fit = @window / (land.size + margin)
  min(fit.x, fit.y)
}

pub fn Camera.can_zoom_in(self) -> Bool { @scale < closest }

pub fn Camera.can_zoom_out(self) -> Bool { @scale > @farthest() }

fn Camera.in_bounds(self) -> Camera {
  scale = clamp(@scale, @farthest(), max(closest, @farthest()))

  // The closer the view, the farther it may hang over the edge, so that any court can be brought
  // out from behind a panel.
  overhang = @window / scale * min(scale / @farthest() - 1, 0.4)
  slack = (land.size / 2 + margin + overhang - @window / (scale * 2)).max(Vec2.zero())
  Camera { ..self, scale, center: @center.max(land.size / 2 - slack).min(land.size / 2 + slack) }
}

pub fn Camera.to_forest(self, in_window: Vec2) -> Vec2 {
  @center + (in_window - @window / 2) / @scale
}

pub fn Camera.to_window(self, in_forest: Vec2) -> Vec2 {
  (in_forest - @center) * @scale + @window / 2
}

// What was under a drag or a pinch stays under it, until an edge stops it.
pub fn Camera.after(self, motion: Motion) -> Camera {
  (pointer, moved) = (vec2(F32(motion.x), F32(motion.y)), vec2(F32(motion.dx), F32(motion.dy)))
  held = @to_forest(pointer - moved)
  scale = Camera { ..self, scale: @scale * F32(motion.scale) }.in_bounds().scale
  Camera { ..self, scale, center: held - (pointer - @window / 2) / scale }.in_bounds()
}

// A factor of 0 goes all the way out.
pub fn Camera.zoomed(self, factor: F32) -> Camera {
  Camera { ..self, scale: @scale * factor }.in_bounds()
}

// The part of the window that the panels leave clear, in most windows.
fn Camera.usual_clearing(self) -> Area {
  if @window.x < narrow_window {
    return Area { low: vec2(0.1, 0.45) * @window, high: vec2(0.9, 0.67) * @window }
  }

  Area { low: vec2(360, @window.y * 0.12), high: vec2(@window.x - 270, @window.y * 0.78) }
}

// Moves and zooms no more than it has to, to have these points easy to see and clear of the panels.
pub fn Camera.including(self, points: [Vec2]) -> Camera { @fitting(points, @usual_clearing()) }

// Brings all of a court, with its ring and its bower, clear of these panels. The view takes in its
// `owner` too, unless it would have to go so far out that the forest's edge held the court back.
pub fn Camera.framing(self, court: BirdId, owner: Vec2, panels: [Area]) -> Camera {
  corners = [land.courts[court] - vec2(4, 6), land.courts[court] + 4]
  room = roomiest(@window, panels, corners[1] - corners[0]) else return self
  inside = Area { low: room.low + room.size() * 0.08, high: room.high - room.size() * 0.08 }
  both = @fitting(corners + [owner], inside)
  if corners.all(corner => room.holds(both.to_window(corner))) { return both }
  @fitting(corners, inside)
}

fn Camera.fitting(self, points: [Vec2], area: Area) -> Camera {
  first = points.first() else return self
  var low = first, high = first
  for point in points { (low, high) = (low.min(point), high.max(point)) }

  fit = area.size() / (high - low + 0.01)
  scale = min(max(@scale, comfortable), min(fit.x, fit.y))
  center = @center.max(high - (area.high - @window / 2) / scale)
    .min(low - (area.low - @window / 2) / scale)
  Camera { ..self, scale, center }.in_bounds()
}

// One frame of a smooth move toward another view.
pub fn Camera.gliding_to(self, goal: Camera, seconds: F32) -> Camera {
  share = 1 - (seconds * -4).exp()

  // It's the view's width that changes evenly, so that things slide across it in straight lines.
  scale = 1 / (1 / @scale + (1 / goal.scale - 1 / @scale) * share)
  Camera { ..self, scale, center: @center.mix(goal.center, share) }.in_bounds()
}

// Whether the two views differ by too little to see.
pub fn Camera.is_almost(self, other: Camera) -> Bool {
  other.to_window(@to_forest(Vec2.zero())).length() < 0.5
    and (other.center - @center).length() * @scale < 0.5
}

// `canvas_width` is in the screen's own pixels.
pub fn Camera.lens(self, canvas_width: Int, now: F64) -> Lens {
  view = Camera2d { top_left: @to_forest(Vec2.zero()), size: @window / @scale }
  Lens {
    view,
    pixel: view.size.x / F32(max(canvas_width, 1)),
    point: 1 / @scale,
    time: F32(now % 3600.0),
  }
}
