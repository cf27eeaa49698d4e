import extra/gestures { Motion }
import ../looking { window_sizes }
import ../rules/places { male_count }
import ./steering { after_gesture, all_the_way_out }

test "with the whole forest in view, any winner's crown is in the window and by his bower" {
  (width, height) = each(window_sizes)
  pull = each(-9000.0, 9000.0)
  camera = all_the_way_out(
    after_gesture(all_the_way_out(Camera.new(vec2(F32(width), F32(height)))), Motion {
      x: 0.0,
      y: 0.0,
      dx: pull,
      dy: pull,
      scale: 1.0,
    })
  )
  for winner in 0..male_count {
    (at, bower) = (in_window(winner, camera), camera.to_window(land.bower(winner)))
    expect 0 < at.x < F32(width) and radius <= at.y < F32(height)
    expect at.x == bower.x and 0 <= bower.y - at.y <= 25 + camera.scale * 2
  }
}
