// Satin bowerbirds, seen from the side. Each is drawn facing right with its feet at (0, 0), and its
// quad mirrors it to face left.
import shading {
  Quad, Rgb, Rgba, Vec2, abs, cos, floor, fract, direction, mix, random, saturate, sin, smoothstep,
  srgb, transparent, vec2, white,
}
import ../life/body { Body }
import ./brush { Lens, coverage, over, paint, shadow, shadow_direction }

const satin_black = srgb(0x0b0e2c)
const satin_sheen = srgb(0x4a5ce0)
const olive_dark = srgb(0x4f5a2a)
const olive_light = srgb(0xa9c078)
const cream = srgb(0xf0e2a8)
const russet = srgb(0xc08a48)
const horn = srgb(0xe9e2b0)
const iris = srgb(0xb48cff)

// The body tips forward around the hip. The other points are measured from it.
const hip = vec2(0, -0.5)
const shoulder = vec2(0.17, -0.24)
const head = vec2(0.5, -0.55)
const beak_tip = vec2(1, -0.47)

// The quad's middle, and how far it reaches from there.
const middle = vec2(0, -0.7)
const reach: F32 = 1.45

// `at` is the ground beneath the bird. The wings are `open` from 0 to 1, and `beat` is 1 at the top
// of a stroke and negative at the bottom.
pub data Bird {
  at: Vec2,
  height: F32,
  facing: F32,
  pitch: F32,
  open: F32,
  beat: F32,
  tuck: F32,
  is_female: Bool,
}

pub fn Bird.of(body: Body, seed: Int, now: F64, is_female: Bool = false) -> Bird {
  own_time = F32(now % 3600.0) + random(seed) * 50
  flight = if body.is_flying() { smoothstep(0, 0.25, body.height) } else { 0 }
  fidget = sin(own_time * 1.7) * 0.04 + smoothstep(0.8, 0.9, sin(own_time * 0.8)) * 0.2
  prance = body.flourish * sin(own_time * 9)

  // A bird who leaps turns round in the air.
  joy = if body.pose == :leaping { body.flourish } else { 0 }
  facing = mix(body.facing, cos(own_time * 4.5), joy)
  Bird {
    at: body.at,
    height: body.height + mix(abs(prance) * 0.3, abs(sin(own_time * 4.5)) * 0.9, joy),
    facing: if facing < 0 { min(facing, -0.3) } else { max(facing, 0.3) },
    pitch: mix(body.bow * 1.02 + fidget * (1 - body.bow) + prance * 0.25, 0.45, flight),
    open: max(flight, body.flourish),
    beat: mix(0.85 + prance * 0.15, 0.15 + sin(own_time * 24) * 0.85, flight),
    tuck: flight,
    is_female,
  }
}

// Where in the picture it holds a trinket.
pub fn Bird.beak(self) -> Vec2 {
  @at
    - vec2(0, @height)
    + (hip + (beak_tip + vec2(0.08, 0)).rotate(direction(@pitch))) * vec2(@facing, 1)
}

pub fn Bird.quad(self) -> Quad {
  Quad {
    center: @at + middle - vec2(0, @height),
    across: vec2(reach * @facing, 0),
    down: vec2(0, reach),
  }
}

pub fn Bird.shadow_quad(self) -> Quad {
  Quad.rectangle(@at + shadow_direction * (@height * 0.3), vec2(1.9, 0.8) * (1 + @height * 0.15), 0)
}

pub fn Bird.shadow_at(self, uv: Vec2) -> Rgba {
  shadow(smoothstep(0.5, 0.1, (uv - 0.5).length()) * 0.6 / (1 + @height * 0.4))
}

// Nearer birds hide farther ones, and those in the air hide those on the ground.
pub fn Bird.nearness(self) -> F32 { @at.y + @height * 3 }

pub fn Bird.covers(self, point: Vec2) -> Bool {
  upright = (point - @at + vec2(0, @height)) / vec2(@facing, 1)
  (upright - middle).max_abs_component() < reach and @plumage(upright, 0.0001).a > 0.5
}

pub fn Bird.color_at(self, uv: Vec2, lens: Lens) -> Rgba {
  @plumage((uv * 2 - 1) * reach + middle, lens.pixel)
}

fn Bird.plumage(self, upright: Vec2, pixel: F32) -> Rgba {
  at = (upright - hip).rotate(direction(-@pitch))
  legs = min(leg(upright, -0.1, @tuck), leg(upright, 0.14, @tuck))
  beak = taper(at, head + vec2(0.2, 0.03), beak_tip, 0.085, 0.012)

  var color = @wing(at, pixel, is_near: false)
  color = over(paint(horn * 0.55, coverage(legs, pixel) * (1 - @tuck)), color)
  color = over(paint(horn, coverage(beak, pixel)), color)
  color = over(@trunk(at, pixel), color)
  color = over(@wing(at, pixel, is_near: true), color)
  over(eye(at - head - vec2(0.07, -0.04), pixel), color)
}

// The distance to a line whose radius changes evenly from one end to the other.
fn taper(at: Vec2, from: Vec2, to: Vec2, from_radius: F32, to_radius: F32) -> F32 {
  along = saturate((at - from).dot(to - from) / max((to - from).length_squared(), 0.0001))
  (at - from.mix(to, along)).length() - mix(from_radius, to_radius, along)
}

// Joins two shapes with a rounded seam.
fn blend(one: F32, other: F32, width: F32) -> F32 {
  overlap = max(width - abs(one - other), 0) / width
  min(one, other) - overlap * overlap * width / 4
}

fn leg(at: Vec2, x: F32, tuck: F32) -> F32 {
  ankle = vec2(x, -0.02 - tuck * 0.2)
  min(
    taper(at, vec2(x - 0.08, -0.35), ankle, 0.035, 0.022),
    taper(at, ankle, ankle + vec2(0.16, 0.02), 0.025, 0.015),
  )
}

// The head, the breast and the tail.
fn trunk_outline(at: Vec2) -> F32 {
  breast = taper(at, vec2(0.12, -0.12), vec2(-0.42, 0.05), 0.39, 0.2)
  tail = taper(at, vec2(-0.45, 0.04), vec2(-1.05, 0.2), 0.11, 0.1)
  blend(blend(breast, (at - head).length() - 0.24, 0.25), tail, 0.15)
}

fn Bird.trunk(self, at: Vec2, pixel: F32) -> Rgba {
  outline = trunk_outline(at)

  // If a small step upward leads out of the body, this part faces the sky.
  skyward = saturate((trunk_outline(at + vec2(0.04, -0.14)) - outline) / 0.29 + 0.5)
  gloss = skyward.powi(2) * (0.35 + smoothstep(-0.3, -0.05, outline) * 0.65)
  if not @is_female {
    return with_rim(satin_black.mix(satin_sheen, gloss), outline, pixel)
  }

  breast = cream * (0.85 - scallops(at) * 0.6)
  back = olive_dark.mix(olive_light, 0.25 + gloss * 0.7)
  paint(
    breast.mix(back, smoothstep(-0.02, -0.24, at.y + at.x * 0.2 + max(-at.x, 0) * -0.6)),
    coverage(outline, pixel),
  )
}

// The dark crescents on a female's breast.
fn scallops(at: Vec2) -> F32 {
  row = floor(at.y * 10)
  smoothstep(
    0.42,
    0.6,
    vec2(fract(at.x * 8 + row / 2) - 0.5, fract(at.y * 10) - 0.2).length() * 0.8,
  )
}

// A line of light round a dark bird keeps him from vanishing against his dark court.
fn with_rim(color: Rgb, outline: F32, pixel: F32) -> Rgba {
  rim = smoothstep(-0.045, 0, outline) * 0.2
  paint(color.mix(white.mix(satin_sheen, 0.6), rim), coverage(outline, pixel))
}

// A wing is six feathers, which lie along the back until they fan out.
fn Bird.wing(self, at: Vec2, pixel: F32, is_near: Bool) -> Rgba {
  if not is_near and @open < 0.05 { return transparent }
  (lean, light): (F32, F32) = if is_near { (0, 1) } else { (0.5, 0.5) }
  (dull, bright) = if @is_female { (olive_dark, russet) } else { (satin_black, satin_sheen) }
  var color = transparent
  for k in 0..6 {
    order = F32(k) / 5
    folded = vec2(-0.92 + order * 0.42, 0.33 - order * 0.2)
    spread = direction(-1.85 - order * 1.05 + lean) * vec2(1, @beat) * (1.12 - order * 0.35)
    tip = shoulder + folded.mix(spread.rotate(direction(-@tuck * 0.3)), @open)
    feather = taper(at, shoulder, tip, 0.16, mix(0.045, 0.085, @open))
    gloss = (0.12 + order * 0.3) * light
    edge = smoothstep(-0.05, 0, feather) * smoothstep(0.15, 0.6, (at - shoulder).length())
    color = over(paint(dull.mix(bright, gloss + edge * 0.5), coverage(feather, pixel)), color)
  }

  color
}

fn eye(offset: Vec2, pixel: F32) -> Rgba {
  pupil = coverage(offset.length() - 0.036, pixel)
  glint = coverage((offset - vec2(0.018, -0.022)).length() - 0.014, pixel)
  paint(iris * (1 - pupil) + glint, coverage(offset.length() - 0.072, pixel))
}
