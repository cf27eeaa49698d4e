// Small lights that draw the eye to what's happening: a theft, a female's delight, or nightfall.
import math { pi }
import shading { Vec2, direction, fract, random, saturate, sin, srgb, vec2, white }
import ../life/body { Body }
import ../life/forest { Forest }
import ../life/grounds { Piece }
import ../life/land
import ../life/male { Male, guard_radius }
import ../rules/trinkets { TrinketId, color_of }
import ./birds { Bird }
import ./brush { Lens }
import ./sparks { Heart, Spark }
import ./treasures

const gold = srgb(0xffe08a)
const alarm_red = srgb(0xff6a55)
const firefly_green = srgb(0xe4ff8a)
const firefly_count = 900

// The ring round a bird who's being watched has a radius in the forest's units, and a thickness in
// CSS pixels.
const ring_radius: F32 = 1.35
const ring_thickness: F32 = 1.3

pub fn in_view(forest: Forest, night: F32, lens: Lens) -> List<Spark> {
  var sparks = List<Spark>()
  now = forest.grounds.now
  for male in forest.males {
    if male.pursuit != :stealing or not lens.shows(male.body.at, 20) { continue }
    loot = forest.grounds.in_beak(male.id) else continue
    add_theft(
      edit sparks,
      loot,
      forest.grounds.pieces[loot],
      Bird.of(male.body, male.id, now).beak(),
      now,
      lens,
    )
  }

  for female in forest.females {
    if female.mood == :delighted and lens.shows(female.body.at, 4) {
      add_delight(edit sparks, female.body.at, lens)
    }
  }

  if night > 0 { add_fireflies(edit sparks, night, lens) }
  sparks
}

// Hearts stream out all round a female who's celebrating.
pub fn hearts_in_view(forest: Forest, lens: Lens) -> List<Heart> {
  var hearts = List<Heart>()
  for female in forest.females {
    if female.mood != :celebrating or not lens.shows(female.body.at, 6) { continue }
    for k in 0..9 {
      age = fract(lens.time * 0.55 + F32(k) * 0.382 + random(female.id))
      hearts.push(Heart {
        at: female.body.middle() + direction(-pi * (F32(k) / 7 - 0.07)) * (1.3 + age * 2),
        size: 0.16 + age * 0.26 + lens.point * 2,
        opacity: saturate(sin(age * pi) * 2.5),
      })
    }
  }

  hearts
}

// One ring follows a male, and another shows how near he has to be to guard his court.
pub fn around(male: Male, lens: Lens) -> List<Spark> {
  thickness = lens.point * ring_thickness
  color = if male.is_home() { gold } else { alarm_red }
  [
    Spark { at: land.courts[male.id], radius: guard_radius, thickness, color },
    ring_around(male.body, lens),
  ]
}

pub fn ring_around(body: Body, lens: Lens) -> Spark {
  thickness = lens.point * ring_thickness
  Spark { at: body.middle(), radius: ring_radius, thickness, color: white, opacity: 0.8 }
}

// How many CSS pixels that ring reaches at the camera's `scale`, with a little to spare.
pub fn ring_reach(scale: F32) -> F32 { (ring_radius + 0.05) * scale + ring_thickness.round() }

// A ring spreads from the gap that the loot has left, and a fading trail leads to the thief's beak.
fn add_theft(
  edit sparks: List<Spark>,
  loot: TrinketId,
  piece: Piece,
  beak: Vec2,
  now: F64,
  lens: Lens,
) {
  age = F32(now - piece.moved)
  color = treasures.rgb_of(color_of(loot)).mix(white, 0.15)
  thickness = 0.04 + lens.point * 0.6
  sparks.push(Spark {
    at: piece.at,
    radius: 0.3 + age * 1.1,
    thickness,
    color,
    opacity: saturate(1 - age / 1.4),
  })

  count = ((beak - piece.at).length() / 0.45).to_int_clamped()
  for k in 0..count {
    progress = F32(k) / F32(count)
    at = piece.at + (beak - piece.at).normalize_or_zero() * (F32(k) * 0.45)
    sparks.push(Spark {
      at,
      thickness: thickness * (0.5 + progress * 0.7),
      color,
      opacity: progress * saturate(3 - age),
    })
  }
}

fn add_delight(edit sparks: List<Spark>, bower: Vec2, lens: Lens) {
  for k in 0..14 {
    rise = fract(lens.time * 0.7 + random(k))
    at = bower + vec2((random(k + 50) - 0.5) * (0.8 + rise * 3), -1.2 - rise * 2.4)
    sparks.push(Spark {
      at,
      thickness: 0.04 + random(k + 90) * 0.05,
      color: gold,
      opacity: sin(rise * pi),
    })
  }
}

fn add_fireflies(edit sparks: List<Spark>, night: F32, lens: Lens) {
  for k in 0..firefly_count {
    home = vec2(random(k * 2), random(k * 2 + 1)) * land.size
    if not lens.shows(home, 3) { continue }
    phase = F32(k)
    at = home
      + direction(lens.time * 0.4 + phase) * 1.5
      + direction(phase * 3 - lens.time * 0.9) * 0.5
    opacity = night * saturate(sin(lens.time * 1.6 + phase * 5) + 0.4)
    sparks.push(Spark { at, thickness: 0.05 + lens.point * 0.5, color: firefly_green, opacity })
  }
}
