// Draws many shapes, each cut from a quad of its own.
import gpu { Buffer }
import graphics { RenderPass }
import shading { Quad, Rgba, Vec2, vec2 }

// This does what `RenderPass.draw_quads` does, but as one long list of triangles. That makes each
// quad an instance, and some GPUs are very slow to draw 100,000 instances. With a `part`, it
// draws only the items from one position up to another.
pub inline fn stamp<Item: Plain>(
  edit pass: RenderPass,
  items: Buffer<Item>,
  place: pure fn(Item) -> Quad,
  color: pure fn(Item, Vec2) -> Rgba,
  part: (Size, Size)? = none,
) {
  camera = pass.camera
  (from, to) = part else (0, items.size)

  // A part starts early enough for a u16, which spares the shader a guard on its sum.
  first = u16(from)
  pass.draw(
    :triangles,
    (to - from) * 6,
    1,
    :premultiplied,
    (vertex, _) => {
      (index, uv) = (u32.wrap(vertex) / 6 + first, corner(u32.wrap(vertex) % 6))
      quad = place(try items.items().get(index))
      at = quad.center + quad.across * (uv.x * 2 - 1) + quad.down * (uv.y * 2 - 1)
      (camera.project(at), (uv, index))
    },
    (_, (uv, index), _) => color(try items.items().get(index), uv),
  )
}

// The six corners of a square's two triangles.
fn corner(number: u32) -> Vec2 {
  vec2(F32(number % 2), if number == 2 or number >= 4 { 1 } else { 0 })
}
