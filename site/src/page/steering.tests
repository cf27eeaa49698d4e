import ./camera { closest }

const laptop = vec2(1280, 800)

fn has_whole_forest(camera: Camera) -> Bool {
  (top_left, bottom_right) = (camera.to_window(Vec2.zero()), camera.to_window(land.size))
  top_left.min(camera.window - bottom_right).min(vec2(-0.01, -0.01)) == vec2(-0.01, -0.01)
}

test "what's under the pointer stays there through a drag and a zoom" {
  before = Camera.new(laptop)
  held = before.to_forest(vec2(900, 200))
  after = after_gesture(before, Motion { x: 850.0, y: 230.0, dx: -50.0, dy: 30.0, scale: 1.7 })
  expect (after.to_window(held) - vec2(850, 230)).length() < 0.1
  expect after.scale > before.scale * 1.69
}

test "all the way out shows the whole forest" {
  window = each(laptop, vec2(390, 800))
  camera = all_the_way_out(Camera.new(window))
  expect has_whole_forest(camera)
  expect not camera.can_zoom_out() and camera.can_zoom_in()
}

test "no gesture loses the forest" (moves: List<(i16, i16, u8)>) {
  var camera = Camera.new(laptop)
  for (dx, dy, zoom) in moves {
    camera = after_gesture(camera, Motion {
      x: 9.0,
      y: 9.0,
      dx: F64(dx),
      dy: F64(dy),
      scale: F64(zoom) / 50.0,
    })

    beyond = ((camera.center - land.size / 2).abs() - land.size / 2).max(Vec2.zero())
    expect beyond.length() < margin * 1.5 or (beyond * camera.scale).max_abs_component() < 201
    expect 5 < camera.scale <= closest
    expect has_whole_forest(all_the_way_out(camera))
  }
}

test "scrolling all the way out shows the whole forest, until it's dragged away" {
  var camera = Camera.new(each(laptop, vec2(390, 800)))
  (x, y) = (each(0.0, 380.0), each(0.0, 790.0))
  for _ in 0..40 { camera = after_gesture(camera, Motion { x, y, scale: 0.9 }) }
  expect has_whole_forest(camera) and shows_all(camera)
  dragged = after_gesture(camera, Motion { x, y, dx: 150.0 })
  expect not has_whole_forest(dragged) and not shows_all(dragged)
}
