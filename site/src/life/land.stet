// The lie of the land: where each court is, and which patch of ground a point is in.
// x runs right and y runs down. A bird is about two units long.
import shading { Vec2, random, vec2 }
import ../rules/places { MaleId, PatchId, male_count, patch_count }

pub const size = vec2(236, 124)
pub const court_radius: F32 = 3.1

const columns = 20
const spacing = vec2(11, 9.5)
const honeycomb_corner = vec2(10.75, 10.5)

const patch_size: F32 = 4
const patch_columns = 59
const patch_rows = patch_count / patch_columns

// The courts stand in a honeycomb, each a little out of line.
pub const courts: List<Vec2> = List.filled_by(male_count, male => {
  (column, row) = (male % columns, male / columns)
  nudge = vec2(random(male * 2) - 0.5, random(male * 2 + 1) - 0.5) * vec2(2.8, 1.8)
  honeycomb_corner + vec2(F32(column) + F32(row % 2) * 0.5, F32(row)) * spacing + nudge
})

// The middle of the avenue's floor, which is at the back of the court.
pub fn bower(court: MaleId) -> Vec2 { courts[court] - vec2(0, 2.9) }

// Only the courts in the nearest two rows and three columns need to be compared.
pub fn nearest_court(at: Vec2) -> MaleId {
  cell = (at - honeycomb_corner) / spacing
  top = cell.y.to_int_clamped(0, male_count / columns - 2)
  left = (cell.x - 0.75).to_int_clamped(0, columns - 3)
  var nearest = top * columns + left
  for row in top..top + 2 {
    for column in left..left + 3 {
      court = row * columns + column
      if (courts[court] - at).length_squared() < (courts[nearest] - at).length_squared() {
        nearest = court
      }
    }
  }

  nearest
}

// How far a point is from the rim of the nearest court, which is negative inside it.
pub fn clearance(at: Vec2) -> F32 { (courts[nearest_court(at)] - at).length() - court_radius }

// A nearby point that's in the forest, and isn't in a court or under a bower.
pub fn open_ground(near: Vec2) -> Vec2 {
  at = near.max(vec2(1, 1)).min(size - 1)
  court = courts[nearest_court(at)]
  outward = (at - court).normalize() else vec2(0, 1)
  rim = court_radius + if outward.y < -0.9 { 2.1 } else { 0.6 }
  depth = rim - (at - court).length()
  if depth <= 0 { return at }

  // What falls deep inside rolls a little farther, so that it doesn't all lie in one ring.
  rolled = court + outward * (rim + depth * 0.2)
  if clearance(rolled) > 0.35 { return rolled }

  // Another court is close behind the bower, so it rolls off to the side.
  side: F32 = if outward.x < 0 { -1 } else { 1 }
  court + vec2(side * (court_radius + 0.6), depth * -0.2)
}

fn patch_cell(at: Vec2) -> (Int, Int) {
  cell = at / patch_size
  (cell.x.to_int_clamped(0, patch_columns - 1), cell.y.to_int_clamped(0, patch_rows - 1))
}

pub fn patch_at(at: Vec2) -> PatchId {
  (column, row) = patch_cell(at)
  row * patch_columns + column
}

// Every patch that has a point within `reach`, and maybe a few more.
pub fn patches_near(at: Vec2, reach: F32) -> List<PatchId> {
  ((left, top), (right, bottom)) = (patch_cell(at - reach), patch_cell(at + reach))
  var patches = List<PatchId>()
  for row in top..=bottom {
    for column in left..=right { patches.push(row * patch_columns + column) }
  }

  patches
}

// The courts that are a short flight from each.
pub const neighbors: List<List<MaleId>> = List.filled_by(male_count, court => {
  var near = List<MaleId>()
  for other in 0..male_count {
    if other != court and (courts[other] - courts[court]).length() < 19 { near.push(other) }
  }

  near
})
