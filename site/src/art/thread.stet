// The path that a trinket has taken, as a string of beads that run from each owner to the next.
import shading { Rgb, Vec2, fract, sin, white }
import ../life/story { Story }
import ../rules/trinkets { color_of }
import ./brush { Lens }
import ./sparks { Spark }
import ./treasures

// These are in CSS pixels, so the thread looks the same however far out the view is.
const bead_spacing: F32 = 9
const bead_radius: F32 = 2.6

pub fn sparks_for(story: Story, lens: Lens) -> List<Spark> {
  color = treasures.rgb_of(color_of(story.trinket)).mix(white, 0.3)
  var sparks = List<Spark>(), previous: Vec2? = none
  for chapter in story.chapters {
    if previous is some(from) and chapter.stop is some(to) {
      add_beads(edit sparks, from, to, color, lens)
    }

    if chapter.stop is some(at) {
      sparks.push(Spark { at, radius: lens.point * 4, thickness: lens.point * 1.4, color })
    }

    previous = chapter.stop
  }

  // The last stop is the trinket itself, which gets a ring around it in place of one on it.
  if previous is some(at) {
    _ = sparks.pop()
    radius = treasures.radius * 1.4 + lens.point * (5 + sin(lens.time * 4))
    sparks.push(Spark { at, radius, thickness: lens.point * 1.4, color: white })
  }

  sparks
}

// Each stretch bows to its right, so that a theft and a theft back don't lie on one line.
pub fn along(from: Vec2, to: Vec2, progress: F32) -> Vec2 {
  from.mix(to, progress) + (to - from).perpendicular() * (progress * (1 - progress) * 0.55)
}

fn add_beads(edit sparks: List<Spark>, from: Vec2, to: Vec2, color: Rgb, lens: Lens) {
  count = ((to - from).length() / (lens.point * bead_spacing)).to_int_clamped(0, 2000)
  for k in 0..count {
    progress = (F32(k) + fract(lens.time * 2)) / F32(count)
    at = along(from, to, progress)
    if lens.shows(at, 1) and (at - to).length() > treasures.radius * 1.4 {
      sparks.push(Spark {
        at,
        thickness: lens.point * bead_radius * (0.65 + progress * 0.45),
        color,
      })
    }
  }
}
