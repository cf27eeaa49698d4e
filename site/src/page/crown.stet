// The mark over the bower of yesterday's winner. It's the same size however far out the view is.
import icons { Icon }
import ../rules/places { BirdId }
import ./touching { crown_radius }
import ./viewpoint

// With the whole forest in view it lies over the panels, since it can't be dragged out from them.
pub view Crown(winner: BirdId) {
  at = viewpoint.camera.to_window(touching.crown_over(winner, viewpoint.camera.scale))

  <div class="pins" class.foremost={not viewpoint.camera.can_zoom_out()} aria-hidden="true">
    <div
      class="crown"
      style.left="{F64(at.x)}px"
      style.top="{F64(at.y)}px"
      style.width="{F64(crown_radius * 2)}px"
    >
      <Icon name={icons.crown}/>
    </div>
  </div>
}
