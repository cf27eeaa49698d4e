// The room that the panels leave in the window, in CSS pixels.
import shading { Vec2, vec2 }

// A rectangle, from its top left corner to its bottom right.
pub data Area { low: Vec2, high: Vec2 }

pub fn Area.size(self) -> Vec2 { @high - @low }

pub fn Area.holds(self, point: Vec2) -> Bool {
  @low.x <= point.x <= @high.x and @low.y <= point.y <= @high.y
}

pub fn Area.overlaps(self, other: Area) -> Bool {
  @low.x < other.high.x
    and other.low.x < @high.x
    and @low.y < other.high.y
    and other.low.y < @high.y
}

// What's left of it to each side of a panel. These parts overlap, and some may be empty.
fn Area.beside(self, panel: Area) -> List<Area> {
  if not @overlaps(panel) { return [self] }
  [
    Area { ..self, high: vec2(panel.low.x, @high.y) },
    Area { ..self, high: vec2(@high.x, panel.low.y) },
    Area { ..self, low: vec2(panel.high.x, @low.y) },
    Area { ..self, low: vec2(@low.x, panel.high.y) },
  ]
}

// Of the rectangles that no panel covers, the one that can show something of this `shape` largest.
pub fn roomiest(window: Vec2, panels: [Area], shape: Vec2) -> Area? {
  var clear: List<Area> = [Area { low: Vec2.zero(), high: window }]
  for panel in panels {
    clear = clear.flat_map(area => area.beside(panel))
    clear.retain(area => area.size().x > 0 and area.size().y > 0)
  }

  clear.max_by(area => {
    fit = area.size() / shape
    (min(fit.x, fit.y), max(fit.x, fit.y))
  })
}
