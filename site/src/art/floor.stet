// The forest floor: earth, moss and fallen leaves. It's all muted, so that trinkets stand out.
import math { tau }
import shading { Quad, Rgb, Rgba, Vec2, abs, direction, fract, noise, smoothstep, srgb, vec2 }
import ../life/land
import ./brush { Dice, Lens, coverage, over, paint, shadow }

const earth = srgb(0x584932)
const deep_moss = srgb(0x354f31)
const bright_moss = srgb(0x6f8442)
const leaf_colors = [srgb(0x6d5632), srgb(0x7a6a3c), srgb(0x66452b), srgb(0x58613a)]

// From 0 on bare earth to 1 on thick moss.
fn mossiness(at: Vec2) -> F32 {
  broad = noise(at * 0.045) * 0.5 + noise(at.rotate(vec2(0.13, 0.1))) * 0.35
  smoothstep(0.3, 0.6, broad + noise(at.rotate(vec2(0.5, 0.7))) * 0.15)
}

pub fn color_at(at: Vec2, lens: Lens) -> Rgb {
  // The finest grain would shimmer from far away, so it fades out.
  sharpness = smoothstep(0.12, 0.03, lens.pixel)
  tufts = noise(at.rotate(vec2(1.9, 1.1)))
  grain = (noise(at.rotate(vec2(5, 7))) + noise(at.rotate(vec2(17, -9))) - 1) * sharpness
  moss = deep_moss.mix(bright_moss, noise(at * 0.3) * 0.55 + tufts * 0.3 + grain * 0.2)
  soil = earth * (0.7 + tufts * 0.3 + grain * 0.25)
  soil.mix(moss, smoothstep(0.3, 0.7, mossiness(at) + (tufts - 0.5) * 0.4 + grain * 0.25))
}

// `half` reaches from the middle of the leaf to its tip.
pub data Leaf { at: Vec2, half: Vec2, curl: F32, color: Rgb }

// Leaves lie thickest on bare earth.
pub fn leaves() -> List<Leaf> {
  var dice = Dice.new(1), fallen = List<Leaf>()
  for k in 0..42_000 {
    at = dice.point(land.size)
    if dice.between(0, 1.4) < mossiness(at) or land.clearance(at) < 0.2 { continue }
    fallen.push(Leaf {
      at,
      half: direction(dice.between(0, tau)) * dice.between(0.35, 0.8),
      curl: dice.between(-0.22, 0.22),
      color: leaf_colors[k % leaf_colors.size] * dice.between(0.6, 1.35),
    })
  }

  fallen
}

pub fn Leaf.quad(self) -> Quad {
  Quad { center: @at, across: @half * 1.1, down: @half.perpendicular() * 0.55 }
}

pub fn Leaf.color_at(self, uv: Vec2, lens: Lens) -> Rgba {
  along = uv.x * 2.2 - 1.1
  across = uv.y * 1.1 - 0.55 - @curl * (along * along - 0.5)
  outline = abs(across) - (1 - along * along) * (0.25 - along * 0.07)
  veins = smoothstep(0.3, 0, abs(fract(along * 5 - abs(across) * 6) - 0.5)) * 0.12
  midrib = smoothstep(0.03, 0.005, abs(across)) * 0.4
  fold: F32 = if across > 0 { 0.8 } else { 1.0 }
  blade = paint(@color * (fold + veins + midrib), coverage(outline, lens.pixel / @half.length()))
  over(blade, shadow(smoothstep(0.13, -0.05, outline) * 0.45))
}
