// The view of a story or a female, frame by frame. The room that each thing needs is worked out
// here afresh, from how it's drawn.
import random
import shading { Vec2, vec2 }
import ../life/forest { Forest }
import ../life/land
import ../page_tests/helpers/layouts {
  Layout, dragged, on_a_laptop, on_a_short_phone, with_the_tallest_card,
}
import ./area { Area }
import ./camera { Camera }
import ./glide
import ./marks { of_bird, of_story }
import ./steering { all_the_way_out, zoomed }

fn square(camera: Camera, at: Vec2, radius: F32) -> Area {
  Area { low: camera.to_window(at) - radius, high: camera.to_window(at) + radius }
}

fn rays(camera: Camera, at: Vec2) -> Area { square(camera, at, max(25.2, camera.scale * 1.38)) }

// It stands above a dot on the ground.
fn pin(camera: Camera, stop: Vec2) -> Area {
  square(camera, stop - vec2(0, 0.3 + 22 / camera.scale), 11.5).joined(square(camera, stop, 4))
}

// Three seconds after the trophy's story opens.
fn come_to_rest(layout: Layout, start: Camera, stops: [Vec2]) -> Camera {
  var camera = start
  marks = of_story(stops[stops.size - 1], true, stops)
  for _ in 0..29 {
    camera = glide.toward(camera, view_of_marks(camera, marks, layout.panels), 0.1)
  }

  camera
}

// How many of the latest stops have their pins clear, or none unless the trophy's rays are.
fn stops_shown(layout: Layout, camera: Camera, stops: [Vec2], margin: F32 = 0) -> Int {
  if not layout.shows(rays(camera, stops[stops.size - 1]), margin: margin) { return 0 }
  stops.reversed().find_where(stop => not layout.shows(pin(camera, stop), margin: margin))
    else stops.size
}

// The most that a viewer could show by hand, all the way out, with a little room to spare.
fn most_that_fit(layout: Layout, stops: [Vec2]) -> Int {
  afar = all_the_way_out(Camera.new(layout.window))
  var most = 0
  for k in 0..1600 {
    pull =
      vec2(F32(k % 40), F32(k / 40)) / 40 * layout.window - afar.to_window(stops[stops.size - 1])
    most = max(most, stops_shown(layout, dragged(afar, pull), stops, margin: 14))
  }

  most
}

test "a trophy that has come to a corner from the far side is clear, and any pin can be dragged so" {
  (layout, corner) = (each(on_a_laptop, on_a_short_phone), each(0, 19, 220, 239))
  far_side = land.courts[if corner % 20 == 0 { 119 } else { 100 }]
  stops = [far_side + 4, far_side, land.courts[corner] + 4, land.courts[corner] - 1]
  camera = come_to_rest(layout, zoomed(Camera.new(layout.window), each(0, 1, 9)), stops)
  expect stops_shown(layout, camera, stops) >= 2
  expect stops.all(stop => layout.shows_after_a_drag(camera, pin(camera, stop)))
}

test "on a short phone, any path of three stops between neighbors is all clear" {
  for court, middle in land.courts {
    for next in land.neighbors[court] {
      last = land.neighbors[next].max_by(far => (land.courts[far] - middle).length())
        else panic("he has no neighbors")
      stops = [middle, land.courts[next], land.courts[last]]
      camera = come_to_rest(on_a_short_phone, Camera.new(on_a_short_phone.window), stops)
      expect stops_shown(on_a_short_phone, camera, stops) == 3 and camera.scale > 2
    }
  }
}

// A path goes from neighbor to neighbor, and now and then by way of the tin to anywhere at all.
test "whatever the path, the trophy comes to rest clear, with as many of its latest pins as fit" {
  set_time_limit(2m)
  layout = each(with_the_tallest_card)
  var rng = random.new(1)
  for _ in 0..200 {
    var stops = List<Vec2>(), court = rng.below(240)
    for _ in 0..1 + rng.below(14) {
      if rng.chance(0.15) {
        stops.push(land.open_ground(vec2(F32(rng.between(-20, 260)), F32(rng.between(-20, 140)))))
        court = land.nearest_court(stops[stops.size - 1])
      } else {
        court = rng.choice(land.neighbors[court]) else panic("he has no neighbors")
        stops.push(land.courts[court] + vec2(F32(rng.between(-2, 2)), F32(rng.between(-2, 2))))
      }
    }

    start = zoomed(Camera.new(layout.window), F32(rng.below(5)))
    camera = come_to_rest(layout, start, stops)
    expect stops_shown(layout, camera, stops) >= max(most_that_fit(layout, stops), 1)
    expect (
      come_to_rest(layout, camera, stops).to_window(stops[0]) - camera.to_window(stops[0])
    ).length() < 1
  }
}

// The day ends meanwhile, so each of them also flies to the male whom she chose.
test "from three seconds on, a female who's followed is clear on every frame, at any pace" {
  set_time_limit(2m)
  (frame_rate, steps) = each((10, 1), (10, 5), (60, 5))
  seconds = 1 / F32(frame_rate)
  var forest = Forest.new(1, start: 120.0)
  var cameras =
    List.filled_by(60, id => zoomed(Camera.new(with_the_tallest_card[id % 5].window), F32(id % 3)))
  for frame in 0..60 * frame_rate / steps {
    were = forest.females.map(her => of_bird(her.body))
    for _ in 0..steps { forest.step(seconds) }
    for id, edit camera in cameras {
      layout = with_the_tallest_card[id % 5]
      camera = keep_up_with_marks(
        glide.toward(camera, view_of_marks(camera, were[id], layout.panels), seconds),
        camera,
        were[id][0],
        of_bird(forest.females[id].body),
        layout.panels,
      )
      ring = square(camera, forest.females[id].body.middle(), camera.scale * 1.35)
      expect frame < 3 * frame_rate or layout.shows(ring)
    }
  }
}

const card = on_a_laptop.panels[0]

test "the camera takes in a path beside the panels, and stays put if it's there already" {
  camera = Camera.new(on_a_laptop.window)
  expect view_of_marks(camera, of_story(camera.center, false, [camera.center]), [card]) == camera

  path = [vec2(60, 40), vec2(130, 70), vec2(90, 30)]
  for point in path {
    at = view_of_marks(camera, of_story(path[2], false, path), [card]).to_window(point)
    expect 355 < at.x < 1250 and 35 < at.y < 770
  }
}

test "from far away, the camera closes in on a path in the corner, and brings it clear of the card" {
  path = [vec2(10, 10), vec2(each(20, 60), 30)]
  var camera = all_the_way_out(Camera.new(on_a_laptop.window))
  for _ in 0..120 {
    camera = glide.toward(
      camera,
      view_of_marks(camera, of_story(path[1], false, path), [card]),
      1.0 / 60.0,
    )
  }

  expect camera.scale > 12 and path.all(point => 355 < camera.to_window(point).x < 1250)
}
