// The part of the forest that the window shows, and how far it may go. Places in the window are in
// CSS pixels. viewpoint.stet says what moves it.
import shading { Camera2d, Vec2, clamp, vec2 }
import ../art/brush { Lens }
import ../life/land

// A scale is in pixels for each of the forest's units. When the view moves to show something, it
// closes in as far as `comfortable`, at which trinkets are easy to tell apart.
pub const closest: F32 = 130
pub const comfortable: F32 = 20

// The view can always go this many units past the forest's edge.
pub const margin: F32 = 12

// The forest's edge can be dragged this many pixels past the middle of the window, since the panels
// may leave no room nearer. In a small window it's this share of it, so that a tenth is still
// forest.
const overhang: F32 = 200
pub const overhang_share: F32 = 0.4

// The view opens on a court that has blue in it, and a visitor. It takes in as much ground as a
// square this many units wide, which is a few courts, whatever the window's shape.
pub const opening_court = 125
const opening_width: F32 = 29

// One that's being worked out may be out of bounds.
pub data Camera { center: Vec2, scale: F32, window: Vec2 }

pub fn Camera.new(window: Vec2) -> Camera {
  scale = (window.x * window.y).sqrt() / opening_width
  Camera { center: land.courts[opening_court] - vec2(0, 0.5), scale, window }.in_bounds()
}

pub fn Camera.resized(self, window: Vec2) -> Camera { Camera { ..self, window }.in_bounds() }

pub fn Camera.to_forest(self, in_window: Vec2) -> Vec2 {
  @center + (in_window - @window / 2) / @scale
}

pub fn Camera.to_window(self, in_forest: Vec2) -> Vec2 {
  (in_forest - @center) * @scale + @window / 2
}

// Whether the two views differ by too little to see, which is half a pixel.
pub fn Camera.is_almost(self, other: Camera) -> Bool {
  other.to_window(@to_forest(Vec2.zero())).length() < 0.5
    and (other.center - @center).length() * @scale < 0.5
}

// `canvas_width` is in the screen's own pixels.
pub fn Camera.lens(self, canvas_width: Int, now: F64) -> Lens {
  view = Camera2d { top_left: @to_forest(Vec2.zero()), size: @window / @scale }
  Lens {
    view,
    pixel: view.size.x / F32(max(canvas_width, 1)),
    point: 1 / @scale,
    time: F32(now % 3600.0),
  }
}

// ## Bounds

// The scale at which the whole forest fits.
pub fn Camera.farthest(self) -> F32 {
  fit = @window / (land.size + margin)
  min(fit.x, fit.y)
}

pub fn Camera.can_zoom_in(self) -> Bool { @scale < closest }

pub fn Camera.can_zoom_out(self) -> Bool { @scale > @farthest() }

// How far the view's center may be from the forest's.
pub fn Camera.slack(self) -> Vec2 {
  pixels = (@window * overhang_share).min(vec2(overhang, overhang))
  land.size / 2 + (pixels / @scale).max(vec2(margin, margin))
}

pub fn Camera.within(self, slack: Vec2) -> Camera {
  Camera { ..self, center: @center.max(land.size / 2 - slack).min(land.size / 2 + slack) }
}

pub fn Camera.in_bounds(self) -> Camera {
  scaled = Camera { ..self, scale: clamp(@scale, @farthest(), max(closest, @farthest())) }
  scaled.within(scaled.slack())
}
