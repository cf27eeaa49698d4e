// Buttons, petals and glass. Each is drawn in units of its own radius, around its middle.
import math { pi, tau }
import shading {
  Quad, Rgb, Rgba, Vec2, abs, cos, direction, fract, mix, noise, random, saturate, sin, smoothstep,
  srgb, vec2, white,
}
import ../life/forest { Forest }
import ../life/grounds { Grounds }
import ../rules/trinkets { Color, Kind, TrinketId, color_of, kind_of, supply }
import ./birds { Bird }
import ./brush { Lens, coverage, over, paint, shadow, shadow_direction }

pub const radius: F32 = 0.31

// The quad reaches this many radii from the middle, to leave room for a shadow.
const reach: F32 = 1.6

const paints: List<Rgb> = Color.all.map(color => srgb(color.hex))

pub fn rgb_of(color: Color) -> Rgb { paints[Int(color)] }

// `quirk` runs from 0 to 1, and makes each one a little different.
pub data Treasure { at: Vec2, size: F32, color: Rgb, kind: Kind, quirk: F32, spin: F32 = 0 }

pub fn Treasure.of(id: TrinketId, at: Vec2) -> Treasure {
  quirk = random(id)
  color = rgb_of(color_of(id)) * (0.8 + fract(quirk * 17) * 0.25)
  Treasure { at, size: radius * (0.9 + fract(quirk * 53) * 0.2), color, kind: kind_of(id), quirk }
}

// A trinket that's in a court or on the ground, on its way there, or fading back into the tin.
pub fn lying(id: TrinketId, grounds: Grounds) -> Treasure? {
  (piece, place) = (grounds.pieces[id], grounds.place_of(id))
  progress = piece.progress(grounds.now)
  if place is :beak(_) or (place is :tin(_) and progress == 1) { return none }

  var treasure = Treasure.of(id, piece.at)
  if progress < 1 { treasure.toss(piece.from, progress) }
  if place is :tin(_) { treasure.size *= 1 - progress }
  treasure
}

// A trinket that's lying anywhere, or is in a beak.
pub fn drawn(id: TrinketId, forest: Forest) -> Treasure? {
  :beak(male) = forest.grounds.place_of(id) else return lying(id, forest.grounds)
  Treasure.of(id, Bird.of(forest.males[male].body, male, forest.grounds.now).beak())
}

// They're in the order of their numbers, so a higher one is drawn over a lower.
pub fn lying_in_view(grounds: Grounds, lens: Lens) -> List<Treasure> {
  var shown = List<Treasure>()
  for id, piece in grounds.pieces {
    if lens.shows(piece.at, 3) and lying(id, grounds) is some(treasure) { shown.push(treasure) }
  }

  shown
}

// Puts it partway through a toss, which ends where it is now.
fn Treasure.toss(edit self, from: Vec2, progress: F32) {
  arc = sin(progress * pi) * min((@at - from).length() * 0.4, 1)
  @at = from.mix(@at, progress) - vec2(0, arc)
  @spin = (1 - progress) * 4
  @size *= 1 + arc * 0.5
}

// From far away, a trinket is drawn larger than life so that its color still shows.
fn Treasure.shown_size(self, lens: Lens) -> F32 { @size * (1 + min(lens.pixel * 1.6, 0.4)) }

pub fn Treasure.quad(self, lens: Lens) -> Quad { Quad.square(@at, @shown_size(lens) * reach) }

fn Treasure.turn(self) -> Vec2 { direction(@quirk * 90 + @spin) }

pub fn Treasure.covers(self, point: Vec2) -> Bool {
  at = (point - @at) / @size
  at.length() < reach and @outline(at.rotate(@turn())) < 0
}

pub fn Treasure.color_at(self, uv: Vec2, lens: Lens) -> Rgba {
  at = (uv * 2 - 1) * reach
  turn = @turn()
  pixel = lens.pixel / max(@shown_size(lens), 0.001)
  outline = @outline(at.rotate(turn))
  color = match @kind {
    :button => @button_color(at, at.rotate(turn), pixel)
    :petal => @petal_color(at.rotate(turn), outline)
    :glass => @glass_color(at, outline, lens.time)
  }

  // Light that passes through glass tints its shadow.
  shade = smoothstep(0.25, -0.2, @outline((at - shadow_direction * 0.25).rotate(turn)))
  cast = if @kind == :glass { paint(@color * 0.3, shade * 0.6) } else { shadow(shade * 0.65) }
  over(paint(color, coverage(outline, pixel)), cast)
}

fn Treasure.outline(self, at: Vec2) -> F32 {
  match @kind {
    :button => at.length() - 0.92
    :petal => if @is_blossom() { blossom_outline(at) } else { petal_outline(at) }
    :glass => if @is_marble() { at.length() - 0.8 } else { shard_outline(at, @quirk) }
  }
}

fn Treasure.is_blossom(self) -> Bool { @quirk < 0.4 }

fn Treasure.is_marble(self) -> Bool { @quirk < 0.3 }

fn blossom_outline(at: Vec2) -> F32 {
  (at.length() - 0.6 - abs(cos(at.y.atan2(at.x + 0.0001) * 2.5)).sqrt() * 0.48) * 0.8
}

// A petal is narrow at its base, and has a notch in its broad end.
fn petal_outline(at: Vec2) -> F32 {
  egg = (vec2(at.x / 1.12, at.y / (0.72 + at.x * 0.25)).length() - 1) * 0.7
  max(egg, 0.16 - (at - vec2(1.16, 0)).length())
}

// Five straight edges, with their corners worn round.
fn shard_outline(at: Vec2, quirk: F32) -> F32 {
  var sum: F32 = 0
  for k in 0..5 {
    wobble = sin(quirk * 70 + F32(k) * 2.1)
    sum += ((at.dot(direction(F32(k) * tau / 5 + wobble * 0.3)) - 0.8 - wobble * 0.14) * 12).exp()
  }

  sum.ln() / 12
}

// A button has a raised rim, and two holes or four. `own` is `at` as the button is turned.
fn Treasure.button_color(self, at: Vec2, own: Vec2, pixel: F32) -> Rgb {
  from_middle = at.length()
  toward_sun = -at.normalize_or_zero().dot(shadow_direction)
  slope = smoothstep(0.72, 0.92, from_middle) - smoothstep(0.14, 0, abs(from_middle - 0.6))
  hole_at = vec2(0.22, if @quirk < 0.5 { 0.22 } else { 0 })
  hole = coverage((own.abs() - hole_at).length() - 0.115, pixel) * saturate(0.3 / pixel)
  lit = @color * (0.88 + slope * toward_sun * 0.55) + saturate(slope * toward_sun).powi(4) * 0.3
  lit * (1 - hole * 0.95)
}

fn Treasure.petal_color(self, own: Vec2, outline: F32) -> Rgb {
  from_base = if @is_blossom() { own } else { own + vec2(1.2, 0) }
  veins = noise(vec2(from_base.y.atan2(from_base.x + 0.0001) * 13, @quirk * 40))
  openness = smoothstep(0, if @is_blossom() { 0.8 } else { 1.7 }, from_base.length())
  blade = @color * (mix(0.4, 0.92, openness) + veins * 0.22)
  heart: F32 = if @is_blossom() { smoothstep(0.24, 0.17, own.length()) } else { 0 }
  blade.mix(white, smoothstep(-0.14, 0, outline) * 0.12).mix(@color.mix(white, 0.55), heart)
}

// Glass is darkest on the side that faces the sun, and gathers the light at the other.
fn Treasure.glass_color(self, at: Vec2, outline: F32, time: F32) -> Rgb {
  gathered = smoothstep(-0.7, 0.8, at.dot(shadow_direction))
  edge = smoothstep(-0.22, -0.04, outline)
  glint = smoothstep(0.24, 0.08, (at + shadow_direction * 0.42).length())
  twinkle = saturate(sin(time * 0.7 + @quirk * 500)).powi(60)
  body = @color * (0.35 + gathered * 0.85 + edge * 0.3 + twinkle * 0.6)
  body + (gathered.powi(4) * 0.08 + edge * 0.05 + glint * (0.8 + twinkle))
}
