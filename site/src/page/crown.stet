// The mark over the bower of yesterday's winner. It's the same size however far out the view is.
import icons { Icon }
import shading { Vec2, vec2 }
import ../rules/places { BirdId }
import ./camera { Camera }
import ./touching { crown_radius }
import ./viewpoint

// With the whole forest in view it lies over the panels, since it can't be dragged out from them.
pub view Crown(winner: BirdId) {
  at = in_window(winner, viewpoint.camera)

  <div class="pins" class.foremost={not viewpoint.camera.can_zoom_out()} aria-hidden="true">
    <div
      class="crown"
      style.left="{F64(at.x)}px"
      style.top="{F64(at.y)}px"
      style.width="{F64(crown_radius * 2)}px"
    >
      <Icon name={icons.crown}/>
    </div>
  </div>
}

// All the way out in a short window, there may be no room above the top row of bowers.
fn in_window(winner: BirdId, camera: Camera) -> Vec2 {
  at = camera.to_window(touching.crown_over(winner, camera.scale))
  if camera.can_zoom_out() { at } else { vec2(at.x, max(at.y, crown_radius)) }
}
