// The camera's smooth move from one view to another.
import ./camera { Camera }

// The way that's left shrinks by e to this power each second, so a glide is all but over in two.
const briskness: F32 = 4

// Where it has got to after one frame.
pub fn toward(camera: Camera, goal: Camera, seconds: F32) -> Camera {
  share = 1 - (seconds * -briskness).exp()

  // It's the view's width that changes evenly, so that things slide across it in straight lines.
  scale = 1 / (1 / camera.scale + (1 / goal.scale - 1 / camera.scale) * share)
  Camera { ..camera, scale, center: camera.center.mix(goal.center, share) }.in_bounds()
}
