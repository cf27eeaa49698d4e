// The part of the forest that the window shows. Places in the window are in CSS pixels.
import shading { Camera2d, Vec2, clamp, vec2 }
import extra/gestures { Motion }
import ../art/brush { Lens }
import ../life/land
import ../rules/places { MaleId }
import ./clearing { Area, least_shift, roomiest }
import ./marks { Mark }

// A scale is in pixels for each of the forest's units.
const closest: F32 = 130
const comfortable: F32 = 20

// The view can always go this far past the forest's edge.
const margin: F32 = 12

// The forest's edge can be dragged this many pixels past the middle of the window, since the panels
// may leave no room nearer.
const overhang: F32 = 200

// What the view keeps clear is at least this many pixels from a panel or the window's edge.
const gap: F32 = 8

// The view opens on a court that has blue in it, and a visitor.
pub const opening_court = 125

pub type Camera { pub readonly center: Vec2, pub readonly scale: F32, pub readonly window: Vec2 }

// It starts with a few courts in view, whatever the window's size.
pub fn Camera.new(window: Vec2) -> Camera {
  scale = (window.x * window.y).sqrt() / 29
  Camera { center: land.courts[opening_court] - vec2(0, 0.5), scale, window }.in_bounds()
}

pub fn Camera.resized(self, window: Vec2) -> Camera { Camera { ..self, window }.in_bounds() }

fn Camera.farthest(self) -> F32 {
  fit = @window / (land.size + margin)
  min(fit.x, fit.y)
}

pub fn Camera.can_zoom_in(self) -> Bool { @scale < closest }

pub fn Camera.can_zoom_out(self) -> Bool { @scale > @farthest() }

pub fn Camera.shows_all(self) -> Bool { not @can_zoom_out() and @is_almost(@zoomed(0)) }

// How far the view's center may be from the forest's.
fn Camera.slack(self) -> Vec2 {
  land.size / 2 + ((@window * 0.4).min(vec2(overhang, overhang)) / @scale).max(vec2(margin, margin))
}

// Zooming out draws the view in to this, so that all the way out it shows the whole forest.
fn Camera.snug_slack(self) -> Vec2 {
  beyond = @window / @scale * min(@scale / @farthest() - 1, 0.4)
  (land.size / 2 + margin + beyond - @window / (@scale * 2)).max(Vec2.zero())
}

fn Camera.within(self, slack: Vec2) -> Camera {
  Camera { ..self, center: @center.max(land.size / 2 - slack).min(land.size / 2 + slack) }
}

fn Camera.in_bounds(self) -> Camera {
  scaled = Camera { ..self, scale: clamp(@scale, @farthest(), max(closest, @farthest())) }
  scaled.within(scaled.slack())
}

pub fn Camera.to_forest(self, in_window: Vec2) -> Vec2 {
  @center + (in_window - @window / 2) / @scale
}

pub fn Camera.to_window(self, in_forest: Vec2) -> Vec2 {
  (in_forest - @center) * @scale + @window / 2
}

// What was under a drag or a pinch stays under it, until an edge stops it.
pub fn Camera.after(self, motion: Motion) -> Camera {
  (pointer, moved) = (vec2(F32(motion.x), F32(motion.y)), vec2(F32(motion.dx), F32(motion.dy)))
  held = @to_forest(pointer - moved)
  scale = Camera { ..self, scale: @scale * F32(motion.scale) }.in_bounds().scale
  free = Camera { ..self, scale, center: held - (pointer - @window / 2) / scale }.in_bounds()
  if scale >= @scale { return free }

  // A view that has been dragged farther than is snug stays so, or it would jump.
  free.within(free.snug_slack() + (@center - @within(@snug_slack()).center).abs())
}

// A factor of 0 goes all the way out.
pub fn Camera.zoomed(self, factor: F32) -> Camera {
  free = Camera { ..self, scale: @scale * factor }.in_bounds()
  if factor < 1 { free.within(free.snug_slack()) } else { free }
}

// Moves and zooms no more than it has to, to have these marks easy to see and clear of the panels.
// If they don't all fit even from all the way out, it shows as many of the first as do.
pub fn Camera.showing(self, marks: [Mark], panels: [Area]) -> Camera {
  afar = Camera { ..self, scale: @farthest() }
  (scattered, count) = afar.clearing(afar.areas_of(marks), panels)
  if count == 0 { return self }

  var low = afar.scale, high = max(@scale, comfortable), best = scattered
  if @gathering(marks[..count], high, panels) is some(near) { return near }
  for _ in 0..14 {
    scale = (low + high) / 2
    if @gathering(marks[..count], scale, panels) is some(nearer) {
      (low, best) = (scale, nearer)
    } else {
      high = scale
    }
  }

  best
}

// The nearest view at this scale that has no panel among the marks, and some ground around each.
fn Camera.gathering(self, marks: [Mark], scale: F32, panels: [Area]) -> Camera? {
  view = Camera { ..self, scale }
  ground = Area.around(min(3 * scale, 100))
  var whole = ground.shifted(view.to_window(marks[0].at))
  for mark in marks {
    whole = whole.joined(mark.extent(scale).joined(ground).shifted(view.to_window(mark.at)))
  }

  (moved, count) = view.clearing([whole], panels)
  if count == 1 { moved } else { none }
}

// A glide lags behind a bird in flight. So if the first mark `was` clear in the view `before`, this
// moves at once as far as it must to keep it so, with any others that are at the same point.
pub fn Camera.keeping_up(self, before: Camera, was: Mark, marks: [Mark], panels: [Area]) -> Camera {
  // A trinket at rest may have to pass under a panel, on the way to a view of its whole path.
  if was == marks[0] and marks.size > 1 { return self }

  (area, whole) = (before.areas_of([was])[0], Area { low: Vec2.zero(), high: @window })
  is_in_window = whole.holds(area.low) and whole.holds(area.high)
  if not is_in_window or panels.any(panel => panel.overlaps(area)) { return self }
  @clearing(@areas_of(marks.filter(mark => mark.at == marks[0].at)), panels).0
}

fn Camera.areas_of(self, marks: [Mark]) -> List<Area> {
  marks.map(mark => mark.extent(@scale).shifted(@to_window(mark.at)))
}

// The nearest view at this scale that clears as many of the first areas as any, and their number.
fn Camera.clearing(self, areas: [Area], panels: [Area]) -> (Camera, Size) {
  off_center = @center - land.size / 2
  allowed = Area { low: (off_center - @slack()) * @scale, high: (off_center + @slack()) * @scale }
  (shift, count) = least_shift(areas, @window, panels, allowed, gap)
  (Camera { ..self, center: @center - shift / @scale }, count)
}

// Brings all of a court, with its ring and its bower, clear of these panels. The view takes in its
// `owner` too, unless there's too little room for both even from all the way out.
pub fn Camera.framing(self, court: MaleId, owner: Vec2, panels: [Area]) -> Camera {
  corners = [land.courts[court] - vec2(4, 6), land.courts[court] + 4]
  room = roomiest(@window, panels, corners[1] - corners[0]) else return self
  inside = Area { low: room.low + room.size() * 0.08, high: room.high - room.size() * 0.08 }
  both = @fitting(corners + [owner], inside)
  if corners.all(corner => room.holds(both.to_window(corner))) { return both }
  @fitting(corners, inside)
}

fn Camera.fitting(self, points: [Vec2], area: Area) -> Camera {
  first = points.first() else return self
  var low = first, high = first
  for point in points { (low, high) = (low.min(point), high.max(point)) }

  fit = area.size() / (high - low + 0.01)
  scale = min(max(@scale, comfortable), min(fit.x, fit.y))
  center = @center.max(high - (area.high - @window / 2) / scale)
    .min(low - (area.low - @window / 2) / scale)
  Camera { ..self, scale, center }.in_bounds()
}

// One frame of a smooth move toward another view.
pub fn Camera.gliding_to(self, goal: Camera, seconds: F32) -> Camera {
  share = 1 - (seconds * -4).exp()

  // It's the view's width that changes evenly, so that things slide across it in straight lines.
  scale = 1 / (1 / @scale + (1 / goal.scale - 1 / @scale) * share)
  Camera { ..self, scale, center: @center.mix(goal.center, share) }.in_bounds()
}

// Whether the two views differ by too little to see.
pub fn Camera.is_almost(self, other: Camera) -> Bool {
  other.to_window(@to_forest(Vec2.zero())).length() < 0.5
    and (other.center - @center).length() * @scale < 0.5
}

// `canvas_width` is in the screen's own pixels.
pub fn Camera.lens(self, canvas_width: Int, now: F64) -> Lens {
  view = Camera2d { top_left: @to_forest(Vec2.zero()), size: @window / @scale }
  Lens {
    view,
    pixel: view.size.x / F32(max(canvas_width, 1)),
    point: 1 / @scale,
    time: F32(now % 3600.0),
  }
}
