// The patterns in which males lay out their courts.
import math { pi, tau }
import shading { Vec2, direction, random, sqrt, vec2 }
import ../rules/places { MaleId }
import ../rules/society { court_capacity }
import ./land

// Slot 0 is the place of honor. The last slot is to one side, and isn't part of the pattern. It's
// where a new find waits while he decides what to throw out.
pub type Slot = Int where 0 <= it < court_capacity
pub const full_court = court_capacity - 1

pub type Design = rings | sunflower | spiral | pinwheel | fan | wreath | twins

pub fn design_of(male: MaleId) -> Design {
  Design.all[(random(male + 5000) * F32(Design.all.size)).to_int_clamped(0, Design.all.size - 1)]
}

pub fn slot_position(court: MaleId, slot: Slot) -> Vec2 {
  land.courts[court] + design_of(court).offset(slot)
}

// Where a slot is, from the middle of the court.
fn Design.offset(self, slot: Slot) -> Vec2 {
  if slot == full_court { return vec2(2.2, -2.2) }
  k = F32(slot)
  match self {
    :rings => in_rings(slot, [(1, 0), (6, 0.78), (10, 1.5), (14, 2.25)])
    :wreath => in_rings(slot, [(1, 0), (15, 1.72), (15, 2.3)])
    :sunflower => seed_head(k) * 0.42
    :spiral => direction(sqrt(k + 0.4) * 2.95) * (sqrt(k + 0.4) * 0.43)
    :pinwheel => in_pinwheel(slot)
    :fan => in_fan(slot)
    :twins => in_twins(slot)
  }
}

// Each seed of a sunflower is turned by the golden angle from the last.
fn seed_head(k: F32) -> Vec2 { direction(k * 2.39996) * sqrt(k + 0.4) }

// Each ring is given as its count and its radius. Every other one is turned by half a step.
fn in_rings(slot: Slot, rings: [(Int, F32)]) -> Vec2 {
  var rest: Int = slot
  for index, (count, radius) in rings {
    turns = (F32(rest) + F32(index % 2) / 2) / F32(count)
    if rest < count { return direction(turns * tau + pi / 2) * radius }
    rest -= count
  }

  panic("the rings have too few slots")
}

fn in_pinwheel(slot: Slot) -> Vec2 {
  if slot == 0 { return Vec2.zero() }
  (arm, along) = (F32((slot - 1) % 6), F32((slot - 1) / 6))
  direction(arm * tau / 6 + along * 0.3) * (0.68 + along * 0.43)
}

// Arcs spread out from the mouth of the avenue.
fn in_fan(slot: Slot) -> Vec2 {
  var rest: Int = slot
  for row, count in [1, 4, 6, 7, 7, 6] {
    radius = F32(row) * 0.78
    angle = (F32(rest) - F32(count - 1) / 2) * 0.63 / max(radius, 0.1)
    if rest < count { return vec2(0, -1.65) + direction(pi / 2 + angle) * radius }
    rest -= count
  }

  panic("the fan has too few slots")
}

// Two mirrored heaps flank the best piece.
fn in_twins(slot: Slot) -> Vec2 {
  if slot == 0 { return vec2(0, -1.6) }
  (side, seed) = (F32(slot % 2 * 2 - 1), seed_head(F32((slot - 1) / 2)) * vec2(0.3, 0.42))
  vec2((1.38 + seed.x) * side, seed.y + 0.25)
}
