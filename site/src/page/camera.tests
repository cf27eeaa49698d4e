import ./marks { of_story }

const laptop = vec2(1280, 800)

fn has_whole_forest(camera: Camera) -> Bool {
  (top_left, bottom_right) = (camera.to_window(Vec2.zero()), camera.to_window(land.size))
  top_left.min(camera.window - bottom_right).min(vec2(-0.01, -0.01)) == vec2(-0.01, -0.01)
}

test "what's under the pointer stays there through a drag and a zoom" {
  before = Camera.new(laptop)
  held = before.to_forest(vec2(900, 200))
  after = before.after(Motion { x: 850.0, y: 230.0, dx: -50.0, dy: 30.0, scale: 1.7 })
  expect (after.to_window(held) - vec2(850, 230)).length() < 0.1
  expect after.scale > before.scale * 1.69
}

test "all the way out shows the whole forest" {
  window = each(laptop, vec2(390, 800))
  camera = Camera.new(window).zoomed(0)
  expect has_whole_forest(camera)
  expect not camera.can_zoom_out() and camera.can_zoom_in()
}

test "no gesture loses the forest" (moves: List<(i16, i16, u8)>) {
  var camera = Camera.new(laptop)
  for (dx, dy, zoom) in moves {
    camera =
      camera.after(Motion { x: 9.0, y: 9.0, dx: F64(dx), dy: F64(dy), scale: F64(zoom) / 50.0 })
    beyond = ((camera.center - land.size / 2).abs() - land.size / 2).max(Vec2.zero())
    expect beyond.length() < margin * 1.5 or (beyond * camera.scale).max_abs_component() < 201
    expect 5 < camera.scale <= closest
    expect has_whole_forest(camera.zoomed(0))
  }
}

test "scrolling all the way out shows the whole forest, until it's dragged away" {
  var camera = Camera.new(each(laptop, vec2(390, 800)))
  (x, y) = (each(0.0, 380.0), each(0.0, 790.0))
  for _ in 0..40 { camera = camera.after(Motion { x, y, scale: 0.9 }) }
  expect has_whole_forest(camera) and camera.shows_all()
  dragged = camera.after(Motion { x, y, dx: 150.0 })
  expect not has_whole_forest(dragged) and not dragged.shows_all()
}

const card = Area { low: vec2(14, 14), high: vec2(324, 674) }

test "the camera takes in a path beside the panels, and stays put if it's there already" {
  camera = Camera.new(laptop)
  expect camera.showing(of_story(camera.center, false, [camera.center]), [card]) == camera

  path = [vec2(60, 40), vec2(130, 70), vec2(90, 30)]
  for point in path {
    at = camera.showing(of_story(path[2], false, path), [card]).to_window(point)
    expect 355 < at.x < 1250 and 35 < at.y < 770
  }
}

test "from far away, the camera closes in on a path in the corner, and brings it clear of the card" {
  path = [vec2(10, 10), vec2(each(20, 60), 30)]
  var camera = Camera.new(laptop).zoomed(0)
  for _ in 0..120 {
    camera = camera.gliding_to(camera.showing(of_story(path[1], false, path), [card]), 1.0 / 60.0)
  }

  expect camera.scale > 12 and path.all(point => 355 < camera.to_window(point).x < 1250)
}

// Each has a window's size, and where a browser puts the panels while a male's card is open.
const layouts: List<(Vec2, List<[F32; 4]>)> = [
  (vec2(320, 568), [[8, 8, 312, 271], [8, 421, 312, 560], [198, 338, 312, 404]]),
  (vec2(390, 760), [[8, 8, 382, 271], [8, 613, 382, 752], [268, 530, 382, 596]]),
  (vec2(568, 320), [[8, 8, 428, 212], [8, 234, 428, 312], [446, 246, 560, 312]]),
  (vec2(740, 500), [[8, 8, 428, 252], [160, 353, 580, 492], [618, 270, 732, 336]]),
  (
    laptop,
    [[14, 14, 324, 349], [1036, 14, 1266, 290], [357, 696, 923, 786], [1152, 720, 1266, 786]],
  ),
]

test "within three seconds any court is in the window and under no panel, wherever its owner is" {
  set_time_limit(2m)
  (window, edges) = each(layouts)
  panels = edges.map(edge => Area { low: vec2(edge[0], edge[1]), high: vec2(edge[2], edge[3]) })
  whole = Area { low: Vec2.zero(), high: window }
  start = Camera.new(window).zoomed(each(0, 1, 9))
  for court, middle in land.courts {
    for away in [vec2(2, -2), vec2(19, 0), vec2(-19, 0), vec2(0, 19), vec2(0, -19)] {
      owner = land.open_ground(middle + away)
      var camera = start
      for _ in 0..29 {
        camera = camera.gliding_to(camera.framing(court, owner, panels), 0.1)
      }

      // The rim is 3.4 units from the middle, and the bower's top is 5.6 above it.
      (low, high) = (camera.to_window(middle - vec2(3.4, 5.6)), camera.to_window(middle + 3.4))
      expect whole.holds(low) and whole.holds(high)
      expect not panels.any(panel => panel.overlaps(Area { low, high }))

      him = camera.to_window(owner)
      expect whole.holds(him) and not panels.any(panel => panel.holds(him))
    }
  }
}
