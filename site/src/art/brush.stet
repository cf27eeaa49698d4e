// What all of the shaders share. A shape is given by its distance from the pixel, which is negative
// inside it, and colors are premultiplied, so that one can be laid over another.
import shading { Camera2d, Rgb, Rgba, Vec2, black, random, saturate, vec2 }

// `pixel` is the width of one of the screen's pixels in the forest's units, and `point` is that of
// a CSS pixel.
pub data Lens { view: Camera2d, pixel: F32, point: F32, time: F32 }

// This is asked of every trinket on every frame, so it makes no vectors.
pub fn Lens.shows(self, at: Vec2, margin: F32) -> Bool {
  -margin < at.x - @view.top_left.x < @view.size.x + margin
    and -margin < at.y - @view.top_left.y < @view.size.y + margin
}

// The sun is at the top left, so shadows fall this way.
pub const shadow_direction = vec2(0.6, 0.8)

// How much of a pixel a shape covers.
pub fn coverage(distance: F32, pixel: F32) -> F32 { saturate(0.5 - distance / pixel) }

pub fn paint(color: Rgb, amount: F32) -> Rgba { color.opaque() * amount }

pub fn shadow(amount: F32) -> Rgba { paint(black, amount) }

pub fn over(top: Rgba, bottom: Rgba) -> Rgba { top + bottom * (1 - top.a) }

// Numbers that look random, and are the same on every visit.
pub type Dice { count: Int }

pub fn Dice.new(seed: Int) -> Dice { Dice { count: seed * 1_000_000 } }

pub fn Dice.between(edit self, low: F32, high: F32) -> F32 {
  @count += 1
  low + random(@count) * (high - low)
}

pub fn Dice.point(edit self, size: Vec2) -> Vec2 { vec2(@between(0, size.x), @between(0, size.y)) }
