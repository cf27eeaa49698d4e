// The view of a story or a female, frame by frame. The room that each thing needs is worked out
// here afresh, from how it's drawn.
import random
import shading { Vec2, vec2 }
import extra/gestures { Motion }
import ../life/forest { Forest }
import ../life/land
import ../looking { can_be_dragged_clear, is_clear }
import ./area { Area }
import ./camera { Camera }
import ./glide
import ./marks { of_bird, of_story }
import ./steering { after_gesture, all_the_way_out, zoomed }

data Layout { window: Vec2, panels: List<Area> }

fn Layout.of(width: F32, height: F32, edges: [[F32; 4]]) -> Layout {
  panels = edges.map(edge => Area { low: vec2(edge[0], edge[1]), high: vec2(edge[2], edge[3]) })
  Layout { window: vec2(width, height), panels }
}

// These are where a browser puts the panels, with a card that's as tall as it can be.
const laptop = Layout.of(1280, 800, [
  [14, 14, 324, 674],
  [1036, 14, 1266, 290],
  [357, 696, 923, 786],
  [1152, 720, 1266, 786],
])

const short_phone =
  Layout.of(375, 553, [[8, 8, 367, 229], [8, 390, 367, 545], [227, 307, 367, 385]])

const layouts = [
  laptop,
  short_phone,
  Layout.of(320, 380, [[8, 8, 312, 160], [8, 258, 166, 372], [172, 294, 312, 372]]),
  Layout.of(568, 320, [[8, 8, 428, 136], [8, 224, 414, 312], [420, 234, 560, 312]]),
  Layout.of(844, 390, [[8, 8, 428, 164], [8, 294, 428, 382], [696, 304, 836, 382]]),
]

fn Layout.shows(self, area: Area, margin: F32 = 0) -> Bool {
  is_clear(Area { low: area.low - margin, high: area.high + margin }, @window, @panels)
}

fn square(camera: Camera, at: Vec2, radius: F32) -> Area {
  Area { low: camera.to_window(at) - radius, high: camera.to_window(at) + radius }
}

fn rays(camera: Camera, at: Vec2) -> Area { square(camera, at, max(25.2, camera.scale * 1.38)) }

// It stands above a dot on the ground.
fn pin(camera: Camera, stop: Vec2) -> Area {
  square(camera, stop - vec2(0, 0.3 + 22 / camera.scale), 11.5).joined(square(camera, stop, 4))
}

// Three seconds after the trophy's story opens.
fn Layout.come_to_rest(self, start: Camera, stops: [Vec2]) -> Camera {
  var camera = start
  marks = of_story(stops[stops.size - 1], true, stops)
  for _ in 0..29 {
    camera = glide.toward(camera, view_of_marks(camera, marks, @panels), 0.1)
  }

  camera
}

// How many of the latest stops have their pins clear, or none unless the trophy's rays are.
fn Layout.stops_shown(self, camera: Camera, stops: [Vec2], margin: F32 = 0) -> Int {
  if not @shows(rays(camera, stops[stops.size - 1]), margin: margin) { return 0 }
  stops.reversed().find_where(stop => not @shows(pin(camera, stop), margin: margin)) else stops.size
}

// The most that a viewer could show by hand, all the way out, with a little room to spare.
fn Layout.most_that_fit(self, stops: [Vec2]) -> Int {
  afar = all_the_way_out(Camera.new(@window))
  var most = 0
  for k in 0..1600 {
    pull = vec2(F32(k % 40), F32(k / 40)) / 40 * @window - afar.to_window(stops[stops.size - 1])
    dragged = after_gesture(afar, Motion { x: 0.0, y: 0.0, dx: F64(pull.x), dy: F64(pull.y) })
    most = max(most, @stops_shown(dragged, stops, margin: 14))
  }

  most
}

test "a trophy that has come to a corner from the far side is clear, and any pin can be dragged so" {
  (layout, corner) = (each(laptop, short_phone), each(0, 19, 220, 239))
  far_side = land.courts[if corner % 20 == 0 { 119 } else { 100 }]
  stops = [far_side + 4, far_side, land.courts[corner] + 4, land.courts[corner] - 1]
  camera = layout.come_to_rest(zoomed(Camera.new(layout.window), each(0, 1, 9)), stops)
  expect layout.stops_shown(camera, stops) >= 2
  expect stops.all(stop => can_be_dragged_clear(camera, pin(camera, stop), layout.panels))
}

test "on a short phone, any path of three stops between neighbors is all clear" {
  for court, middle in land.courts {
    for next in land.neighbors[court] {
      last = land.neighbors[next].max_by(far => (land.courts[far] - middle).length())
        else panic("he has no neighbors")
      stops = [middle, land.courts[next], land.courts[last]]
      camera = short_phone.come_to_rest(Camera.new(short_phone.window), stops)
      expect short_phone.stops_shown(camera, stops) == 3 and camera.scale > 2
    }
  }
}

// A path goes from neighbor to neighbor, and now and then by way of the tin to anywhere at all.
test "whatever the path, the trophy comes to rest clear, with as many of its latest pins as fit" {
  set_time_limit(2m)
  layout = each(layouts)
  var rng = random.new(1)
  for _ in 0..200 {
    var stops = List<Vec2>(), court = rng.below(240)
    for _ in 0..1 + rng.below(14) {
      if rng.chance(0.15) {
        stops.push(land.open_ground(vec2(F32(rng.between(-20, 260)), F32(rng.between(-20, 140)))))
        court = land.nearest_court(stops[stops.size - 1])
      } else {
        court = rng.choice(land.neighbors[court]) else panic("he has no neighbors")
        stops.push(land.courts[court] + vec2(F32(rng.between(-2, 2)), F32(rng.between(-2, 2))))
      }
    }

    start = zoomed(Camera.new(layout.window), F32(rng.below(5)))
    camera = layout.come_to_rest(start, stops)
    expect layout.stops_shown(camera, stops) >= max(layout.most_that_fit(stops), 1)
    expect (
      layout.come_to_rest(camera, stops).to_window(stops[0]) - camera.to_window(stops[0])
    ).length() < 1
  }
}

// The day ends meanwhile, so each of them also flies to the male whom she chose.
test "from three seconds on, a female who's followed is clear on every frame, at any pace" {
  set_time_limit(2m)
  (frame_rate, steps) = each((10, 1), (10, 5), (60, 5))
  seconds = 1 / F32(frame_rate)
  var forest = Forest.new(1, start: 120.0)
  var cameras = List.filled_by(60, id => zoomed(Camera.new(layouts[id % 5].window), F32(id % 3)))
  for frame in 0..60 * frame_rate / steps {
    were = forest.females.map(her => of_bird(her.body))
    for _ in 0..steps { forest.step(seconds) }
    for id, edit camera in cameras {
      panels = layouts[id % 5].panels
      camera = keep_up_with_marks(
        glide.toward(camera, view_of_marks(camera, were[id], panels), seconds),
        camera,
        were[id][0],
        of_bird(forest.females[id].body),
        panels,
      )
      ring = square(camera, forest.females[id].body.middle(), camera.scale * 1.35)
      expect frame < 3 * frame_rate or layouts[id % 5].shows(ring)
    }
  }
}

const card = Area { low: vec2(14, 14), high: vec2(324, 674) }

test "the camera takes in a path beside the panels, and stays put if it's there already" {
  camera = Camera.new(laptop.window)
  expect view_of_marks(camera, of_story(camera.center, false, [camera.center]), [card]) == camera

  path = [vec2(60, 40), vec2(130, 70), vec2(90, 30)]
  for point in path {
    at = view_of_marks(camera, of_story(path[2], false, path), [card]).to_window(point)
    expect 355 < at.x < 1250 and 35 < at.y < 770
  }
}

test "from far away, the camera closes in on a path in the corner, and brings it clear of the card" {
  path = [vec2(10, 10), vec2(each(20, 60), 30)]
  var camera = all_the_way_out(Camera.new(laptop.window))
  for _ in 0..120 {
    camera = glide.toward(
      camera,
      view_of_marks(camera, of_story(path[1], false, path), [card]),
      1.0 / 60.0,
    )
  }

  expect camera.scale > 12 and path.all(point => 355 < camera.to_window(point).x < 1250)
}
