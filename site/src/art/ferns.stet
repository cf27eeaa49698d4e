// The ferns that grow between the courts, and crowd together at the forest's edge.
import math { tau }
import shading {
  Quad, Rgb, Rgba, Vec2, abs, direction, fract, saturate, sin, smoothstep, sqrt, srgb, vec2,
}
import ../life/land
import ./brush { Dice, Lens, coverage, paint, shadow, shadow_direction }

const old_growth = srgb(0x356c45)
const new_growth = srgb(0x86ad4e)
const border: F32 = 14

// `span` reaches from the root to the tip.
pub data Frond { root: Vec2, span: Vec2, curl: F32, color: Rgb }

pub fn fronds() -> List<Frond> {
  var dice = Dice.new(2), grown = List<Frond>()
  for _ in 0..3400 {
    root = dice.point(land.size + border * 2) - border
    room = min(land.clearance(root), land.clearance(root + vec2(0, 2)) + 0.5)
    if room > 1.7 {
      add_fern(edit grown, root, min(room, dice.between(2, 4.5)), edit dice)
    }
  }

  grown
}

// The long, dark fronds come first, so that the young ones lie on top.
fn add_fern(edit grown: List<Frond>, root: Vec2, radius: F32, edit dice: Dice) {
  (turn, vigor) = (dice.between(0, tau), dice.between(0.3, 1))
  for k in 0..11 {
    youth = F32(k) / 11
    grown.push(Frond {
      root,
      span: direction(turn + F32(k) * 2.4) * (radius * (1.05 - youth * 0.45)),
      curl: dice.between(-0.14, 0.14),
      color: old_growth.mix(new_growth, youth * vigor) * (0.6 + youth * 0.5),
    })
  }
}

pub fn Frond.quad(self, lens: Lens) -> Quad {
  sway = sin(lens.time * 0.9 + @root.x * 0.2 + @curl * 20) * 0.025
  half = @span.rotate(direction(sway)) / 2
  Quad { center: @root + half, across: half, down: half.perpendicular() * 0.6 }
}

// A frond arches up from its root, so its shadow strays farthest at the tip.
pub fn Frond.shadow_quad(self, lens: Lens) -> Quad {
  Frond { ..self, span: @span + shadow_direction * 0.35 }.quad(lens)
}

// How far the pixel is from the stalk and from the frond's outline, as shares of its length.
fn Frond.distances(self, uv: Vec2) -> (F32, F32) {
  from_stalk = abs(uv.y * 0.6 - 0.3 - @curl * 2 * uv.x * (1 - uv.x))
  (from_stalk, from_stalk - sqrt(saturate(uv.x * 2.4 - 0.2)) * (1 - uv.x) * 0.29)
}

pub fn Frond.color_at(self, uv: Vec2, lens: Lens) -> Rgba {
  (from_stalk, outline) = @distances(uv)
  pixel = lens.pixel / @span.length()

  // Leaflets slant toward the tip, and each narrows to a point at the outline.
  from_rib = abs(fract((uv.x - from_stalk * 0.45) * 15) - 0.5) / 15
  leaflet = from_rib - sqrt(saturate(outline * -11)) * 0.03
  shape = min(max(leaflet, outline), from_stalk - 0.007 * (1 - uv.x))
  sheen = smoothstep(0.012, 0, min(from_rib, from_stalk)) * 0.3
  paint(@color * (0.6 + uv.x * 0.7 + sheen), coverage(shape, pixel))
}

pub fn Frond.shadow_at(self, uv: Vec2) -> Rgba {
  shadow(smoothstep(0.05, -0.06, @distances(uv).1) * smoothstep(1, 0.85, uv.x) * 0.5)
}
