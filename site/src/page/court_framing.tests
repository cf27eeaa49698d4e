import ./glide
import ./steering { zoomed }

// Each has a window's size, and where a browser puts the panels while a male's card is open.
const layouts: List<(Vec2, List<[F32; 4]>)> = [
  (vec2(320, 568), [[8, 8, 312, 271], [8, 421, 312, 560], [198, 338, 312, 404]]),
  (vec2(390, 760), [[8, 8, 382, 271], [8, 613, 382, 752], [268, 530, 382, 596]]),
  (vec2(568, 320), [[8, 8, 428, 212], [8, 234, 428, 312], [446, 246, 560, 312]]),
  (vec2(740, 500), [[8, 8, 428, 252], [160, 353, 580, 492], [618, 270, 732, 336]]),
  (
    vec2(1280, 800),
    [[14, 14, 324, 349], [1036, 14, 1266, 290], [357, 696, 923, 786], [1152, 720, 1266, 786]],
  ),
]

test "within three seconds any court is in the window and under no panel, wherever its owner is" {
  set_time_limit(2m)
  (window, edges) = each(layouts)
  panels = edges.map(edge => Area { low: vec2(edge[0], edge[1]), high: vec2(edge[2], edge[3]) })
  whole = Area { low: Vec2.zero(), high: window }
  start = zoomed(Camera.new(window), each(0, 1, 9))
  for court, middle in land.courts {
    for away in [vec2(2, -2), vec2(19, 0), vec2(-19, 0), vec2(0, 19), vec2(0, -19)] {
      owner = land.open_ground(middle + away)
      var camera = start
      for _ in 0..29 {
        camera = glide.toward(camera, view_of_court(camera, court, owner, panels), 0.1)
      }

      // The rim is 3.4 units from the middle, and the bower's top is 5.6 above it.
      (low, high) = (camera.to_window(middle - vec2(3.4, 5.6)), camera.to_window(middle + 3.4))
      expect whole.holds(low) and whole.holds(high)
      expect not panels.any(panel => panel.overlaps(Area { low, high }))

      him = camera.to_window(owner)
      expect whole.holds(him) and not panels.any(panel => panel.holds(him))
    }
  }
}
