// Points, rings and hearts, which mark things for the viewer and aren't part of the forest.
import shading { Quad, Rgb, Rgba, Vec2, abs, smoothstep, srgb, vec2, white }
import ./brush { Lens, coverage, over, paint, shadow }

// A spark is a ring whose line reaches `thickness` to each side. With no radius, it's a dot.
pub data Spark { at: Vec2, radius: F32 = 0, thickness: F32, color: Rgb, opacity: F32 = 1 }

fn Spark.reach(self, lens: Lens) -> F32 { @radius + @thickness * 2.2 + lens.pixel }

pub fn Spark.quad(self, lens: Lens) -> Quad { Quad.square(@at, @reach(lens)) }

// A dark halo lets it show against anything.
pub fn Spark.color_at(self, uv: Vec2, lens: Lens) -> Rgba {
  from_line = abs((uv * 2 - 1).length() * @reach(lens) - @radius)
  halo = shadow(smoothstep(@thickness * 2.2, @thickness * 0.8, from_line) * 0.6)
  over(paint(@color, coverage(from_line - @thickness, lens.pixel)), halo) * @opacity
}

// A heart reaches about `size` from its middle.
pub data Heart { at: Vec2, size: F32, opacity: F32 }

const rose = srgb(0xff3f7f)

pub fn Heart.quad(self) -> Quad { Quad.square(@at, @size * 1.3) }

// It's a square that stands on its corner, with a round lobe on each upper side.
pub fn Heart.color_at(self, uv: Vec2, lens: Lens) -> Rgba {
  at = vec2(abs(uv.x * 2.6 - 1.3), uv.y * 2.6 - 1.4)
  outline = min((at.x + abs(at.y) - 0.8) * 0.707, (at - vec2(0.4, -0.4)).length() - 0.566)
  pixel = lens.pixel / @size
  edged = rose.mix(white, 1 - coverage(outline + 0.09, pixel))
  paint(edged, coverage(outline, pixel)) * @opacity
}
