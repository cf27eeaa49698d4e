// Where the crown is drawn. page_tests/crown.tests has what it does on the page.
import ../page_tests/helpers/layouts { dragged, window_sizes }
import ../rules/places { male_count }
import ./steering { all_the_way_out }

test "with the whole forest in view, any winner's crown is in the window and by his bower" {
  (size, pull) = (each(window_sizes), each(vec2(-9000, -9000), vec2(9000, 9000)))
  camera = all_the_way_out(dragged(all_the_way_out(Camera.new(size)), pull))
  for winner in 0..male_count {
    (at, bower) = (in_window(winner, camera), camera.to_window(land.bower(winner)))
    expect 0 < at.x < size.x and radius <= at.y < size.y
    expect at.x == bower.x and 0 <= bower.y - at.y <= 25 + camera.scale * 2
  }
}
