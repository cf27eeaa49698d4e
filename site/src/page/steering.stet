// Where the viewer's drags, pinches and zoom buttons take the camera.
import shading { Vec2, vec2 }
import extra/gestures { Motion }
import ../life/land
import ./camera { Camera, margin, overhang_share }

// What was under a drag or a pinch stays under it, until an edge stops it.
pub fn after_gesture(camera: Camera, motion: Motion) -> Camera {
  (pointer, moved) = (vec2(F32(motion.x), F32(motion.y)), vec2(F32(motion.dx), F32(motion.dy)))
  held = camera.to_forest(pointer - moved)
  scale = Camera { ..camera, scale: camera.scale * F32(motion.scale) }.in_bounds().scale
  center = held - (pointer - camera.window / 2) / scale
  free = Camera { ..camera, scale, center }.in_bounds()
  if scale >= camera.scale { return free }

  // A view that has been dragged farther than is snug stays so, or it would jump.
  free.within(snug_slack(free) + (camera.center - camera.within(snug_slack(camera)).center).abs())
}

pub fn zoomed(camera: Camera, factor: F32) -> Camera {
  free = Camera { ..camera, scale: camera.scale * factor }.in_bounds()
  if factor < 1 { free.within(snug_slack(free)) } else { free }
}

pub fn all_the_way_out(camera: Camera) -> Camera { zoomed(camera, 0) }

// Being all the way out isn't enough, since the forest may have been dragged aside.
pub fn shows_all(camera: Camera) -> Bool {
  not camera.can_zoom_out() and camera.is_almost(all_the_way_out(camera))
}

// Zooming out draws the view's center in to this far from the forest's. From near by, as much of
// the window may lie beyond the margin as a drag can overhang by. That share dwindles to nothing on
// the way out, so that the last view has the whole forest.
fn snug_slack(camera: Camera) -> Vec2 {
  share = min(camera.scale / camera.farthest() - 1, overhang_share)
  beyond = camera.window / camera.scale * share
  (land.size / 2 + margin + beyond - camera.window / (camera.scale * 2)).max(Vec2.zero())
}
