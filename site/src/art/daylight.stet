// The light that falls through the trees, and how it changes through the day.
import shading { Rgb, Vec2, mix, noise, rgb, sin, smoothstep, vec2, white }
import ../life/calendar { day_seconds }
import ../life/land
import ./brush { Lens }

// `sun` is the color of the light, and `shade` is how much of it reaches the ground under a tree.
// `night` runs from 0 to 1.
pub data Daylight { sun: Rgb, shade: Rgb, night: F32 }

const dawn = Daylight { sun: rgb(1, 0.86, 0.78), shade: rgb(0.45, 0.52, 0.72), night: 0 }
const noon = Daylight { sun: rgb(1, 0.99, 0.95), shade: rgb(0.48, 0.56, 0.7), night: 0 }
const sunset = Daylight { sun: rgb(1, 0.78, 0.52), shade: rgb(0.45, 0.44, 0.7), night: 0 }
const moonlight = Daylight { sun: rgb(0.5, 0.58, 0.95), shade: rgb(0.16, 0.3, 0.8), night: 1 }

// Each light comes with the share of the day by which it has taken over. The night is short, since
// it hides the colors that the forest is about.
const hours: [(F32, Daylight); _] = [
  (0.06, dawn),
  (0.16, noon),
  (0.6, noon),
  (0.76, sunset),
  (0.86, moonlight),
]

pub fn Daylight.at(now: F64) -> Daylight {
  hour = F32(now / F64(day_seconds) % 1.0)
  var light = moonlight, since: F32 = 0
  for (until, next) in hours {
    light = light.mix(next, smoothstep(since, until, hour))
    since = until
  }

  light
}

fn Daylight.mix(self, other: Daylight, share: F32) -> Daylight {
  Daylight {
    sun: @sun.mix(other.sun, share),
    shade: @shade.mix(other.shade, share),
    night: mix(@night, other.night, share),
  }
}

// Only the ground is dappled, since shade would muddy the trinkets' colors.
pub fn Daylight.dapple(self, at: Vec2, lens: Lens) -> Rgb {
  breeze = vec2(sin(lens.time * 0.6 + at.y * 0.2), sin(lens.time * 0.45 + at.x * 0.2)) * 0.22
  leaves = noise((at + breeze).rotate(vec2(0.36, 0.2))) * 0.6
    + noise((at - breeze).rotate(vec2(0.5, -0.9))) * 0.4
  glades = noise(at * 0.05 + vec2(lens.time * 0.01, 0))
  sunniness = smoothstep(0.42, 0.6, leaves * 0.65 + glades * 0.35)

  // The trees close in beyond the last courts.
  outside = ((at - land.size / 2).abs() - land.size / 2 + 14).max(Vec2.zero()).length()
  @shade.mix(white, sunniness * (1 - @night * 0.6)) * mix(1, 0.12, smoothstep(8, 32, outside))
}

expect Daylight.at(60.0).night == 0 and Daylight.at(140.0).night == 1
expect (Daylight.at(149.99).sun.r - Daylight.at(150.01).sun.r).abs() < 0.01
