// The things that the view keeps clear of the panels, and the room that each takes in the window.
import shading { Vec2, vec2 }
import ../art/rosette { Rosette }
import ../art/treasures
import ../life/body { Body }
import ./area { Area }

pub type Shape = trinket | rays | pin | bird

// `at` is in the forest.
pub data Mark { shape: Shape, at: Vec2 }

// The most important come first. `at` is where the trinket is, or where it lay if it's in the tin.
pub fn of_story(at: Vec2, has_rays: Bool, stops: [Vec2]) -> List<Mark> {
  var marks = [Mark { shape: :trinket, at }].list()
  if has_rays { marks.push(Mark { shape: :rays, at }) }
  marks + stops.reversed().map(stop => Mark { shape: :pin, at: stop })
}

pub fn of_bird(body: Body) -> List<Mark> { [Mark { shape: :bird, at: body.middle() }] }

// In CSS pixels from its point, at the camera's `scale`. It includes the ring that's drawn round a
// trinket or a bird, and a pin's size is from style.css.
pub fn Mark.extent(self, scale: F32) -> Area {
  match @shape {
    :trinket => Area.around(treasures.radius * 1.4 * scale + 7)
    :rays => Area.around(Rosette.around(@at, 1 / scale).span() * scale)
    :pin => Area { low: vec2(-16, -34 - 0.3 * scale), high: vec2(16, 5) }
    :bird => Area.around(1.4 * scale + 1)
  }
}
