// The numbered pins that stand over the stops of a trinket's story.
import shading { vec2 }
import ../art/thread
import ../life/story { Story }
import ../rules/trinkets { color_of }
import ./area { Area }
import ./viewpoint

// A pin's top is above its stop by `lift` of the forest's units, which clears the trinket, and by
// `rise` CSS pixels more.
const lift: F32 = 0.3
const rise: F32 = 32

// style.css draws a white rim round a pin, and makes it wider for a longer number.
const rim: F32 = 2
const half_width: F32 = 16

// The room that a pin takes with the dot beneath it, in CSS pixels from its stop.
pub fn extent(scale: F32) -> Area {
  Area {
    low: vec2(-half_width, -(rise + rim) - lift * scale),
    high: vec2(half_width, thread.dot_reach),
  }
}

pub view Pins(story: Story) {
  <div class="pins" aria-hidden="true">
    for chapter in story.chapters {
      stop = chapter.stop else continue
      at = viewpoint.camera.to_window(stop)
      <b
        class="numeral"
        style.left="{F64(at.x)}px"
        style.top="{F64(at.y - viewpoint.camera.scale * lift)}px"
        style.translate="-50% {F64(-rise)}px"
        style.background-color={color_of(story.trinket).css}
      >
        {chapter.number}
      </b>
    }
  </div>
}
