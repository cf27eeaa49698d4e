// The path that a trinket has taken, as a string of beads that run from each owner to the next.
import shading { Rgb, Vec2, fract, sin, white }
import ../life/story { Story }
import ../rules/trinkets { color_of }
import ./brush { Lens }
import ./sparks { Spark }
import ./treasures

// These are in CSS pixels, so the thread looks the same however far out the view is.
const bead_spacing: F32 = 9
const bead_radius: F32 = 2.6
const dot_radius: F32 = 4
const line_thickness: F32 = 1.4

// The beads stop this many of the forest's units short of a trinket. Its ring is `ring_gap` CSS
// pixels farther out, give or take a pulse.
const berth = treasures.radius * 1.4
const ring_gap: F32 = 5
const ring_pulse: F32 = 1

// How far the dot at a stop reaches, and the trinket's ring at the camera's `scale`. They're in CSS
// pixels, to the nearest one.
pub const dot_reach = (dot_radius + line_thickness).round()

pub fn ring_reach(scale: F32) -> F32 {
  berth * scale + (ring_gap + ring_pulse + line_thickness).round()
}

pub fn sparks_for(story: Story, lens: Lens) -> List<Spark> {
  color = treasures.rgb_of(color_of(story.trinket)).mix(white, 0.3)
  thickness = lens.point * line_thickness
  var sparks = List<Spark>(), previous: Vec2? = none
  for chapter in story.chapters {
    if previous is some(from) and chapter.stop is some(to) {
      add_beads(edit sparks, from, to, color, lens)
    }

    if chapter.stop is some(at) {
      sparks.push(Spark { at, radius: lens.point * dot_radius, thickness, color })
    }

    previous = chapter.stop
  }

  // The last stop is the trinket itself, which gets a ring around it in place of one on it.
  if previous is some(at) {
    _ = sparks.pop()
    radius = berth + lens.point * (ring_gap + ring_pulse * sin(lens.time * 4))
    sparks.push(Spark { at, radius, thickness, color: white })
  }

  sparks
}

// Each stretch bows to its right, so that a theft and a theft back don't lie on one line.
pub fn along(from: Vec2, to: Vec2, progress: F32) -> Vec2 {
  from.mix(to, progress) + (to - from).perpendicular() * (progress * (1 - progress) * 0.55)
}

fn add_beads(edit sparks: List<Spark>, from: Vec2, to: Vec2, color: Rgb, lens: Lens) {
  count = ((to - from).length() / (lens.point * bead_spacing)).to_int_clamped(0, 2000)
  for k in 0..count {
    progress = (F32(k) + fract(lens.time * 2)) / F32(count)
    at = along(from, to, progress)
    if lens.shows(at, 1) and (at - to).length() > berth {
      sparks.push(Spark {
        at,
        thickness: lens.point * bead_radius * (0.65 + progress * 0.45),
        color,
      })
    }
  }
}
