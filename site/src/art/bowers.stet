// Each male's swept court, with its woven rim, and the avenue of sticks that stands at the back.
import shading { Quad, Rgb, Rgba, Vec2, abs, direction, noise, saturate, smoothstep, srgb, vec2 }
import ../life/land { court_radius }
import ../rules/places { male_count }
import ./brush { Dice, Lens, coverage, over, paint, shadow }

const swept_earth = srgb(0x3b2c24)
const dark_stick = srgb(0x6b4a2a)
const pale_stick = srgb(0xe0bf80)

pub fn court_quad(center: Vec2) -> Quad { Quad.square(center, court_radius + 0.9) }

pub fn court_color(center: Vec2, uv: Vec2) -> Rgba {
  offset = (uv * 2 - 1) * (court_radius + 0.9)
  at = center + offset
  from_rim = offset.length() - court_radius
  sweepings = noise(vec2(from_rim * 11, noise(at * 0.9) * 4)) * 0.22 + noise(at * 14) * 0.12
  color = swept_earth * (0.5 + sweepings + smoothstep(0.1, -2, from_rim) * 0.55)
  over(paint(color, smoothstep(0.15, 0, from_rim)), shadow(smoothstep(0.9, 0, from_rim) * 0.55))
}

// A stick bows out from the line between its ends by `bend`. It's darker at `from` by `gloom`.
pub data Stick { from: Vec2, to: Vec2, bend: F32, radius: F32, color: Rgb, gloom: F32 = 0 }

// The sticks that lie flat, which trinkets rest on.
pub fn woven_sticks() -> List<Stick> {
  var dice = Dice.new(3), woven = List<Stick>()
  for court in 0..male_count {
    add_rim(edit woven, land.courts[court], edit dice)
    add_avenue_floor(edit woven, land.bower(court), edit dice)
  }

  woven
}

// The sticks that stand up, and hide what lies behind them.
pub fn standing_sticks() -> List<Stick> {
  var dice = Dice.new(4), standing = List<Stick>()
  for court in 0..male_count {
    height = dice.between(2.1, 2.6)
    add_wall(edit standing, land.bower(court), -1, height, edit dice)
    add_wall(edit standing, land.bower(court), 1, height, edit dice)
  }

  standing
}

fn add_rim(edit woven: List<Stick>, center: Vec2, edit dice: Dice) {
  for k in 0..56 {
    angle = F32(k) * 2.4
    woven.push(Stick {
      from: center + direction(angle) * (court_radius + dice.between(-0.16, 0.25)),
      to: center + direction(angle + 0.6) * (court_radius + dice.between(-0.16, 0.35)),
      bend: dice.between(-0.2, -0.08),
      radius: dice.between(0.025, 0.05),
      color: dark_stick.mix(pale_stick, dice.between(0, 0.4)) * (0.4 + F32(k) / 90),
    })
  }
}

fn add_avenue_floor(edit woven: List<Stick>, bower: Vec2, edit dice: Dice) {
  for _ in 0..22 {
    middle = bower + dice.point(vec2(1.2, 0.9)) - vec2(0.6, 0.55)
    half = direction(dice.between(-0.3, 0.3)) * dice.between(0.6, 1.1)
    color = dark_stick.mix(pale_stick, dice.between(0, 0.5)) * 0.7
    woven.push(Stick { from: middle - half, to: middle + half, bend: 0.03, radius: 0.045, color })
  }
}

// A wall is built from back to front. Its sticks bow outward, and lean in over the avenue.
fn add_wall(edit standing: List<Stick>, bower: Vec2, side: F32, height: F32, edit dice: Dice) {
  for k in 0..42 {
    (nearness, outness) = (F32(k) / 42, dice.between(0, 1))
    foot = bower + vec2(side * (0.55 + outness * 0.75), nearness * 0.7 - 0.45)
    lean = side * (outness * dice.between(0, 0.75) - 0.27)
    standing.push(Stick {
      from: foot,
      to: foot + vec2(lean, -height * dice.between(0.75, 1.1) * (1 - outness * 0.25)),
      bend: side * dice.between(0.2, 0.38),
      radius: dice.between(0.028, 0.048),
      color: dark_stick.mix(pale_stick, dice.between(0.2, 1)) * (0.5 + nearness * 0.6),
      gloom: 0.7,
    })
  }
}

pub fn Stick.quad(self, lens: Lens) -> Quad {
  half = (@to - @from) / 2
  sideways = half.perpendicular().normalize_or_zero()
  Quad {
    center: @from + half + sideways * (@bend / 2),
    across: half,
    down: sideways * @half_width(lens),
  }
}

fn Stick.half_width(self, lens: Lens) -> F32 { abs(@bend) / 2 + @radius * 3 + lens.pixel }

pub fn Stick.color_at(self, uv: Vec2, lens: Lens) -> Rgba {
  across = (uv.y * 2 - 1) * @half_width(lens) + @bend * (0.5 - 4 * uv.x * (1 - uv.x))
  radius = @radius * (1.15 - uv.x * 0.6)

  // A stick that's thinner than a pixel is drawn a pixel wide, and fainter.
  amount = coverage(abs(across) - radius, lens.pixel) * saturate(radius * 3 / lens.pixel)
  light = (1 - saturate(across / radius) * 0.4) * (1 - @gloom * (1 - uv.x))
  over(paint(@color * light, amount), shadow(smoothstep(radius * 3, 0, abs(across)) * 0.3))
}
