// The golden rays that mark the trophy in the forest. It shows through the ring in their middle.
import shading { Quad, Rgba, Vec2, abs, cos, direction, smoothstep, srgb, white }
import ../life/forest { Forest }
import ./brush { Lens, coverage, over, paint, shadow }
import ./treasures

const gold = srgb(0xffcf40)

// The ring is at least this many CSS pixels from its middle, however far out the view is.
const smallest_radius: F32 = 9

// The quad reaches this many radii from the middle.
const reach: F32 = 2.8

// `radius` is that of the ring.
pub data Rosette { at: Vec2, radius: F32 }

// There's none while the trophy is in the tin. `point` is a CSS pixel in the forest's units.
pub fn Rosette.of(forest: Forest, point: F32) -> Rosette? {
  trophy = try forest.grounds.trophy
  shown = try treasures.drawn(trophy.trinket, forest)
  Rosette.around(shown.at, point)
}

pub fn Rosette.around(at: Vec2, point: F32) -> Rosette {
  Rosette { at, radius: max(treasures.radius * 1.6, smallest_radius * point) }
}

// How far its rays and their halo reach from its middle.
pub fn Rosette.span(self) -> F32 { @radius * reach }

pub fn Rosette.encloses(self, point: Vec2) -> Bool { (point - @at).length() < @radius }

pub fn Rosette.quad(self) -> Quad { Quad.square(@at, @span()) }

// Eight rays turn slowly. A white edge and a dark halo set them off from anything yellow.
pub fn Rosette.color_at(self, uv: Vec2, lens: Lens) -> Rgba {
  at = ((uv * 2 - 1) * reach).rotate(direction(lens.time * 0.5))
  (from_middle, pixel) = (at.length(), lens.pixel / @radius)
  ray = 1 - (1 - abs(cos(at.y.atan2(at.x + 0.0001) * 4))).sqrt()
  outline = max((from_middle - 1.25 - ray * ray * 1.35) * 0.45, 0.85 - from_middle)
  edged = gold.mix(white, 1 - coverage(outline + 0.04, pixel))
  halo = smoothstep(0.3, 0.05, outline) * smoothstep(0.65, 0.85, from_middle)
  over(
    paint(edged, coverage(outline, pixel)),
    shadow(halo * smoothstep(reach, 2, from_middle) * 0.8),
  )
}
