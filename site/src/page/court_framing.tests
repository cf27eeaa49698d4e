import ../page_tests/helpers/layouts { with_a_males_card }
import ./glide
import ./steering { zoomed }

test "within three seconds any court is in the window and under no panel, wherever its owner is" {
  set_time_limit(2m)
  layout = each(with_a_males_card)
  start = zoomed(Camera.new(layout.window), each(0, 1, 9))
  for court, middle in land.courts {
    for away in [vec2(2, -2), vec2(19, 0), vec2(-19, 0), vec2(0, 19), vec2(0, -19)] {
      owner = land.open_ground(middle + away)
      var camera = start
      for _ in 0..29 {
        camera = glide.toward(camera, view_of_court(camera, court, owner, layout.panels), 0.1)
      }

      // The rim is 3.4 units from the middle, and the bower's top is 5.6 above it.
      (low, high) = (camera.to_window(middle - vec2(3.4, 5.6)), camera.to_window(middle + 3.4))
      expect layout.shows(Area { low, high })

      him = camera.to_window(owner)
      expect layout.shows(Area { low: him, high: him }, margin: 0.01)
    }
  }
}
