// The room that the panels leave in the window, in CSS pixels.
import shading { Vec2, vec2 }

// A rectangle, from its top left corner to its bottom right.
pub data Area { low: Vec2, high: Vec2 }

pub fn Area.around(radius: F32) -> Area {
  Area { low: vec2(-radius, -radius), high: vec2(radius, radius) }
}

pub fn Area.shifted(self, shift: Vec2) -> Area { Area { low: @low + shift, high: @high + shift } }

pub fn Area.joined(self, other: Area) -> Area {
  Area { low: @low.min(other.low), high: @high.max(other.high) }
}

fn Area.within(self, other: Area) -> Area {
  Area { low: @low.max(other.low), high: @high.min(other.high) }
}

fn Area.is_empty(self) -> Bool { @high.x <= @low.x or @high.y <= @low.y }

pub fn Area.size(self) -> Vec2 { @high - @low }

pub fn Area.holds(self, point: Vec2) -> Bool {
  @low.x <= point.x <= @high.x and @low.y <= point.y <= @high.y
}

pub fn Area.overlaps(self, other: Area) -> Bool {
  @low.x < other.high.x
    and other.low.x < @high.x
    and @low.y < other.high.y
    and other.low.y < @high.y
}

// What's left of it to each side of a panel. These parts overlap, and some may be empty.
fn Area.beside(self, panel: Area) -> List<Area> {
  if not @overlaps(panel) { return [self] }
  [
    Area { ..self, high: vec2(panel.low.x, @high.y) },
    Area { ..self, high: vec2(@high.x, panel.low.y) },
    Area { ..self, low: vec2(panel.high.x, @low.y) },
    Area { ..self, low: vec2(@low.x, panel.high.y) },
  ]
}

// Of the rectangles that no panel covers, the one that can show something of this `shape` largest.
pub fn roomiest(window: Vec2, panels: [Area], shape: Vec2) -> Area? {
  var clear: List<Area> = [Area { low: Vec2.zero(), high: window }]
  for panel in panels {
    clear = clear.flat_map(area => area.beside(panel))
    clear.retain(area => not area.is_empty())
  }

  clear.max_by(area => {
    fit = area.size() / shape
    (min(fit.x, fit.y), max(fit.x, fit.y))
  })
}

// What's left of it around a hole, in parts that don't overlap, so that many holes leave few.
fn Area.without(self, hole: Area) -> List<Area> {
  [left, above, right, below] = @beside(hole) else return [self]
  between = Area { low: vec2(hole.low.x, @low.y), high: vec2(hole.high.x, @high.y) }
  [left, above.within(between), right, below.within(between)].filter(part => not part.is_empty())
}

// The least of the `allowed` shifts that brings these areas into the window and a `gap` away from
// every panel. If they can't all be, it does so for as many of the first as it can, and counts
// them.
pub fn least_shift(
  areas: [Area],
  window: Vec2,
  panels: [Area],
  allowed: Area,
  gap: F32,
) -> (Vec2, Size) {
  var shifts: List<Area> = [allowed], count: Size = 0
  for area in areas {
    (low, high) = (area.low - gap, area.high + gap)
    var left = shifts
      .map(some_shifts => some_shifts.within(Area { low: -low, high: window - high }))
      .filter(some_shifts => not some_shifts.is_empty())
    for panel in panels {
      under = Area { low: panel.low - high, high: panel.high - low }
      left = left.flat_map(some_shifts => some_shifts.without(under))
    }

    if left.is_empty() { break }
    (shifts, count) = (left, count + 1)
  }

  nearest = shifts.map(some_shifts => Vec2.zero().max(some_shifts.low).min(some_shifts.high))
  (nearest.min_by(shift => shift.length()) else panic("no shift is left"), count)
}
