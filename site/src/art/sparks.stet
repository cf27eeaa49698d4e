// Points and rings of light, which mark things for the viewer and aren't part of the forest.
import shading { Quad, Rgb, Rgba, Vec2, abs, smoothstep }
import ./brush { Lens, coverage, over, paint, shadow }

// A spark is a ring whose line reaches `thickness` to each side. With no radius, it's a dot.
pub data Spark { at: Vec2, radius: F32 = 0, thickness: F32, color: Rgb, opacity: F32 = 1 }

fn Spark.reach(self, lens: Lens) -> F32 { @radius + @thickness * 2.2 + lens.pixel }

pub fn Spark.quad(self, lens: Lens) -> Quad { Quad.square(@at, @reach(lens)) }

// A dark halo lets it show against anything.
pub fn Spark.color_at(self, uv: Vec2, lens: Lens) -> Rgba {
  from_line = abs((uv * 2 - 1).length() * @reach(lens) - @radius)
  halo = shadow(smoothstep(@thickness * 2.2, @thickness * 0.8, from_line) * 0.6)
  over(paint(@color, coverage(from_line - @thickness, lens.pixel)), halo) * @opacity
}
