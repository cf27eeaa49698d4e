// Where the viewer is looking. The camera follows gestures at once, and glides anywhere else.
import browser
import shading { Vec2, vec2 }
import extra/gestures { Motion }
import ../rules/places { BirdId }
import ./camera { Camera }
import ./clearing { Area }

pub var camera = Camera.new(vec2(1280, 800))
pub live window = @camera.window
var goal: Camera? = none
var has_window = false

// The camera keeps up with what's being watched, until the viewer moves it.
var is_tracking = false

pub fn fit_to(window: Vec2) {
  @camera = if @has_window { @camera.resized(window) } else { Camera.new(window) }
  @has_window = true
}

pub fn follow(motion: Motion) {
  (@camera, @goal, @is_tracking) = (@camera.after(motion), none, false)
}

pub fn zoom(factor: F64) {
  (@goal, @is_tracking) = ((@goal else @camera).zoomed(F32(factor)), false)
}

pub fn start_tracking() { (@goal, @is_tracking) = (none, true) }

pub fn track(points: [Vec2]) {
  if @is_tracking { @goal = @camera.including(points) }
}

// A court needs most of the room that a small window has, so this measures what's in the way.
pub fn track_court(court: BirdId, owner: Vec2) {
  if not @is_tracking { return }
  panels = document.query_selector_all(".panel, .corner").map(panel => {
    box = panel.get_bounding_client_rect()
    Area { low: vec2(F32(box.left), F32(box.top)), high: vec2(F32(box.right), F32(box.bottom)) }
  })

  @goal = @camera.framing(court, owner, panels)
}

pub fn glide(seconds: F32) {
  goal_now = @goal?.resized(@camera.window) else return
  @camera = @camera.gliding_to(goal_now, seconds)
  if @camera.is_almost(goal_now) { (@camera, @goal) = (goal_now, none) }
}
