// How a still life is framed and lit. It's painted by the forest's own shaders.
import shading { Camera2d, Rgb, Vec2, rgb, smoothstep, vec2 }
import ../life/courtship { Dance }
import ../life/designs { slot_position }
import ../life/land
import ../rules/places { MaleId }
import ./brush { Lens }
import ./treasures { Treasure }

// The frame holds a court and its bower. style.css gives the canvas this shape.
pub fn frame_of(court: MaleId) -> Camera2d {
  Camera2d { top_left: land.courts[court] - vec2(4, 6.2), size: vec2(8, 10) }
}

// No time passes in it.
pub fn lens_for(court: MaleId, canvas_width: Int) -> Lens {
  view = frame_of(court)
  pixel = view.size.x / F32(max(canvas_width, 1))
  Lens { view, pixel, point: pixel, time: 0 }
}

// As in the forest, a higher number is drawn over a lower.
pub fn treasures_at(visit: Dance) -> List<Treasure> {
  visit.layout
    .sorted_by(placed => placed.trinket)
    .map(placed => Treasure.of(placed.trinket, slot_position(visit.male, placed.slot)))
}

// A warm light falls on the court, and the forest around it sinks into the dark.
pub fn lamplight(uv: Vec2) -> Rgb {
  from_lamp = ((uv - vec2(0.47, 0.53)) * vec2(1, 1.05)).length()
  rgb(1, 0.96, 0.86).mix(rgb(0.05, 0.055, 0.07), smoothstep(0.3, 0.66, from_lamp))
}
