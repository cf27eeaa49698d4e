// The mark over the bower of yesterday's winner. It's the same size however far out the view is.
import icons { Icon }
import shading { Vec2, vec2 }
import ../life/land
import ../rules/places { MaleId }
import ./area { Area }
import ./attention
import ./camera { Camera }
import ./viewpoint

// These are in CSS pixels. style.css draws the white rim, and the point that rests on the bower.
const radius: F32 = 16
const rim: F32 = 2
const point = Area { low: vec2(-7, 0), high: vec2(7, radius + 10) }

// From far out it may lie over the trinket whose story is open, and then lets that show through.
pub view Crown(winner: MaleId) {
  at = in_window(winner, viewpoint.camera)
  is_in_the_way = attention.details is some(:story(story))
    and story.stops().last() is some(trinket)
    and (viewpoint.camera.to_window(trinket) - at).length() < radius * 2

  <div class="pins" aria-hidden="true">
    <div
      class="crown"
      class.faint={is_in_the_way}
      style.left="{F64(at.x)}px"
      style.top="{F64(at.y)}px"
      style.width="{F64(radius * 2)}px"
    >
      <Icon name={icons.crown}/>
    </div>
  </div>
}

// Whether any of it is drawn over this point of the forest.
pub fn covers(winner: MaleId, at: Vec2, camera: Camera) -> Bool {
  offset = camera.to_window(at) - in_window(winner, camera)
  offset.length() <= radius + rim or point.holds(offset)
}

// All the way out in a short window, there may be no room above the top row of bowers.
fn in_window(winner: MaleId, camera: Camera) -> Vec2 {
  bower = camera.to_window(land.bower(winner))
  at = bower - vec2(0, 2 * camera.scale + radius * 1.5)
  if camera.can_zoom_out() { at } else { vec2(at.x, max(at.y, min(radius, bower.y))) }
}
