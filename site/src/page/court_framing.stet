// The view of a male's court. It's one solid shape, which grows as the view closes in. So this
// picks the roomiest rectangle that the panels leave, and fits the court inside that.
import shading { Vec2, vec2 }
import ../life/land
import ../rules/places { MaleId }
import ./area { Area }
import ./camera { Camera, comfortable }

// A court's ring reaches 4 units from its middle, and its bower stands nearly 6 above it.
const to_top_left = vec2(4, 6)
const to_bottom_right = vec2(4, 4)

// This share of the room is left empty on each side, so that the court isn't jammed against a
// panel, and there's room for the body of a male whose feet are at the edge.
const border: F32 = 0.08

// Brings all of a court, with its ring and its bower, clear of these panels. The view takes in its
// `owner` too, unless there's too little room for both even from all the way out.
pub fn view_of_court(camera: Camera, court: MaleId, owner: Vec2, panels: [Area]) -> Camera {
  corners = [land.courts[court] - to_top_left, land.courts[court] + to_bottom_right]
  room = roomiest_area(camera.window, panels, corners[1] - corners[0]) else return camera
  inside = Area { low: room.low + room.size() * border, high: room.high - room.size() * border }
  both = view_with_points_in(inside, corners + [owner], camera)
  if corners.all(corner => room.holds(both.to_window(corner))) { return both }
  view_with_points_in(inside, corners, camera)
}

// Of the rectangles that no panel covers, the one that can show something of this `shape` largest.
fn roomiest_area(window: Vec2, panels: [Area], shape: Vec2) -> Area? {
  var clear: List<Area> = [Area { low: Vec2.zero(), high: window }]
  for panel in panels {
    clear = clear.flat_map(area => area.beside(panel))
    clear.retain(area => not area.is_empty())
  }

  clear.max_by(area => {
    fit = area.size() / shape
    (min(fit.x, fit.y), max(fit.x, fit.y))
  })
}

// The nearest view that has these points of the forest in this area of the window.
fn view_with_points_in(area: Area, points: [Vec2], camera: Camera) -> Camera {
  first = points.first() else return camera
  var low = first, high = first
  for point in points { (low, high) = (low.min(point), high.max(point)) }

  fit = area.size() / (high - low + 0.01)
  scale = min(max(camera.scale, comfortable), min(fit.x, fit.y))
  center = camera.center.max(high - (area.high - camera.window / 2) / scale)
    .min(low - (area.low - camera.window / 2) / scale)
  Camera { ..camera, scale, center }.in_bounds()
}
