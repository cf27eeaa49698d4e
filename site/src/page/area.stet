// A part of the window, in CSS pixels, and what's left of one that a panel covers.
import shading { Vec2, vec2 }

// A rectangle, from its top left corner to its bottom right.
pub data Area { low: Vec2, high: Vec2 }

pub fn Area.around(radius: F32) -> Area {
  Area { low: vec2(-radius, -radius), high: vec2(radius, radius) }
}

pub fn Area.shifted(self, shift: Vec2) -> Area { Area { low: @low + shift, high: @high + shift } }

pub fn Area.joined(self, other: Area) -> Area {
  Area { low: @low.min(other.low), high: @high.max(other.high) }
}

pub fn Area.within(self, other: Area) -> Area {
  Area { low: @low.max(other.low), high: @high.min(other.high) }
}

pub fn Area.is_empty(self) -> Bool { @high.x <= @low.x or @high.y <= @low.y }

pub fn Area.size(self) -> Vec2 { @high - @low }

pub fn Area.holds(self, point: Vec2) -> Bool {
  @low.x <= point.x <= @high.x and @low.y <= point.y <= @high.y
}

pub fn Area.overlaps(self, other: Area) -> Bool {
  @low.x < other.high.x
    and other.low.x < @high.x
    and @low.y < other.high.y
    and other.low.y < @high.y
}

// What's left of it to each side of a panel. These parts overlap, and some may be empty.
pub fn Area.beside(self, panel: Area) -> List<Area> {
  if not @overlaps(panel) { return [self] }
  [
    Area { ..self, high: vec2(panel.low.x, @high.y) },
    Area { ..self, high: vec2(@high.x, panel.low.y) },
    Area { ..self, low: vec2(panel.high.x, @low.y) },
    Area { ..self, low: vec2(@low.x, panel.high.y) },
  ]
}

// What's left of it around a hole, in parts that don't overlap, so that many holes leave few.
pub fn Area.without(self, hole: Area) -> List<Area> {
  [left, above, right, below] = @beside(hole) else return [self]
  between = Area { low: vec2(hole.low.x, @low.y), high: vec2(hole.high.x, @high.y) }
  [left, above.within(between), right, below.within(between)].filter(part => not part.is_empty())
}
