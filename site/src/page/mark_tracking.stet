// The view of a story or a female, which are made of marks. A story's marks are scattered, may lie
// on both sides of a panel, and may not all fit, and a pin doesn't shrink as the view draws back.
// So no one rectangle will do. This looks for the least shift that puts no mark under a panel.
import shading { Vec2 }
import ../life/land
import ./area { Area }
import ./camera { Camera, comfortable }
import ./marks { Mark }

// A mark is kept at least this many pixels from a panel or the window's edge.
const gap: F32 = 8

// From near enough, this many units of ground show around each mark, up to so many pixels.
const surroundings: F32 = 3
const max_surroundings: F32 = 100

// The search for a scale halves its range this many times. The range is never over 130, so that
// finds it to within a hundredth.
const halvings = 14

// Moves and zooms no more than it has to, to have these marks easy to see and clear of the panels.
// If they don't all fit even from all the way out, it shows as many of the first as do.
pub fn view_of_marks(camera: Camera, marks: [Mark], panels: [Area]) -> Camera {
  afar = Camera { ..camera, scale: camera.farthest() }
  (scattered, count) = shifted_to_clear(afar, areas_of(marks, afar), panels)
  if count == 0 { return camera }

  var low = afar.scale, high = max(camera.scale, comfortable), best = scattered
  if close_up(camera, marks[..count], high, panels) is some(near) { return near }
  for _ in 0..halvings {
    scale = (low + high) / 2
    if close_up(camera, marks[..count], scale, panels) is some(nearer) {
      (low, best) = (scale, nearer)
    } else {
      high = scale
    }
  }

  best
}

// The nearest view at this scale that has no panel among the marks, and some ground around each.
fn close_up(camera: Camera, marks: [Mark], scale: F32, panels: [Area]) -> Camera? {
  view = Camera { ..camera, scale }
  ground = Area.around(min(surroundings * scale, max_surroundings))
  var whole = ground.shifted(view.to_window(marks[0].at))
  for mark in marks {
    whole = whole.joined(mark.extent(scale).joined(ground).shifted(view.to_window(mark.at)))
  }

  (moved, count) = shifted_to_clear(view, [whole], panels)
  if count == 1 { moved } else { none }
}

// A glide lags behind a bird in flight. So if the first mark `was` clear in the view `before`, this
// moves at once as far as it must to keep it so, with any others that are at the same point.
pub fn keep_up_with_marks(
  camera: Camera,
  before: Camera,
  was: Mark,
  marks: [Mark],
  panels: [Area],
) -> Camera {
  // A trinket at rest may have to pass under a panel, on the way to a view of its whole path.
  if was == marks[0] and marks.size > 1 { return camera }

  (area, whole) = (areas_of([was], before)[0], Area { low: Vec2.zero(), high: camera.window })
  is_in_window = whole.holds(area.low) and whole.holds(area.high)
  if not is_in_window or panels.any(panel => panel.overlaps(area)) { return camera }
  leading = marks.filter(mark => mark.at == marks[0].at)
  shifted_to_clear(camera, areas_of(leading, camera), panels).0
}

fn areas_of(marks: [Mark], camera: Camera) -> List<Area> {
  marks.map(mark => mark.extent(camera.scale).shifted(camera.to_window(mark.at)))
}

// The nearest view at this scale that clears as many of the first areas as any, and their number.
fn shifted_to_clear(camera: Camera, areas: [Area], panels: [Area]) -> (Camera, Size) {
  (off_center, slack) = (camera.center - land.size / 2, camera.slack())
  allowed = Area {
    low: (off_center - slack) * camera.scale,
    high: (off_center + slack) * camera.scale,
  }

  (shift, count) = least_shift(areas, camera.window, panels, allowed)
  (Camera { ..camera, center: camera.center - shift / camera.scale }, count)
}

// The least of the `allowed` shifts that brings these areas into the window and clear of
// every panel. If they can't all be, it does so for as many of the first as it can, and counts
// them.
fn least_shift(areas: [Area], window: Vec2, panels: [Area], allowed: Area) -> (Vec2, Size) {
  var shifts: List<Area> = [allowed], count: Size = 0
  for area in areas {
    (low, high) = (area.low - gap, area.high + gap)
    var left = shifts
      .map(some_shifts => some_shifts.within(Area { low: -low, high: window - high }))
      .filter(some_shifts => not some_shifts.is_empty())
    for panel in panels {
      under = Area { low: panel.low - high, high: panel.high - low }
      left = left.flat_map(some_shifts => some_shifts.without(under))
    }

    if left.is_empty() { break }
    (shifts, count) = (left, count + 1)
  }

  nearest = shifts.map(some_shifts => Vec2.zero().max(some_shifts.low).min(some_shifts.high))
  (nearest.min_by(shift => shift.length()) else panic("no shift is left"), count)
}
