// The things that the view keeps clear of the panels, and the room that each takes in the window.
import shading { Vec2 }
import ../art/rosette { Rosette }
import ../art/signs
import ../art/thread
import ../life/body { Body }
import ./area { Area }
import ./pins

pub type Shape = trinket | rays | pin | bird

// `at` is in the forest.
pub data Mark { shape: Shape, at: Vec2 }

// The most important come first. `at` is where the trinket is, or where it lay if it's in the tin.
pub fn of_story(at: Vec2, has_rays: Bool, stops: [Vec2]) -> List<Mark> {
  var marks = [Mark { shape: :trinket, at }].list()
  if has_rays { marks.push(Mark { shape: :rays, at }) }
  marks + stops.reversed().map(stop => Mark { shape: :pin, at: stop })
}

pub fn of_bird(body: Body) -> List<Mark> { [Mark { shape: :bird, at: body.middle() }] }

// In CSS pixels from its point, at the camera's `scale`. It includes the ring that's drawn round a
// trinket or a bird.
pub fn Mark.extent(self, scale: F32) -> Area {
  match @shape {
    :trinket => Area.around(thread.ring_reach(scale))
    :rays => Area.around(Rosette.around(@at, 1 / scale).span() * scale)
    :pin => pins.extent(scale)
    :bird => Area.around(signs.ring_reach(scale))
  }
}
