// Where the viewer is looking. The camera follows gestures at once, and glides anywhere else.
import browser
import shading { Vec2, vec2 }
import extra/gestures { Motion }
import ../rules/places { MaleId }
import ./camera { Camera }
import ./clearing { Area }
import ./marks { Mark }

pub var camera = Camera.new(vec2(1280, 800))
pub live window = @camera.window
var goal: Camera? = none
var has_window = false

// The camera keeps up with what's being watched, until the viewer moves it.
var is_tracking = false

// The view on the last frame, and the chief thing that it was keeping up with.
var last_seen: (Camera, Mark)? = none

pub fn fit_to(window: Vec2) {
  @camera = if @has_window { @camera.resized(window) } else { Camera.new(window) }
  @has_window = true
}

pub fn follow(motion: Motion) {
  (@camera, @goal, @is_tracking) = (@camera.after(motion), none, false)
}

pub fn zoom(factor: F64) {
  (@goal, @is_tracking) = ((@goal else @camera).zoomed(F32(factor)), false)
}

pub fn start_tracking() { (@goal, @is_tracking, @last_seen) = (none, true, none) }

pub fn track(marks: [Mark]) {
  if not @is_tracking { return }
  in_the_way = panels()
  if @last_seen is some((before, was)) {
    @camera = @camera.keeping_up(before, was, marks, in_the_way)
  }

  (@goal, @last_seen) = (@camera.showing(marks, in_the_way), (@camera, marks[0]))
}

pub fn track_court(court: MaleId, owner: Vec2) {
  if @is_tracking { @goal = @camera.framing(court, owner, panels()) }
}

fn panels() -> List<Area> {
  document.query_selector_all(".panel, .corner").map(panel => {
    box = panel.get_bounding_client_rect()
    Area { low: vec2(F32(box.left), F32(box.top)), high: vec2(F32(box.right), F32(box.bottom)) }
  })
}

pub fn glide(seconds: F32) {
  goal_now = @goal?.resized(@camera.window) else return
  @camera = @camera.gliding_to(goal_now, seconds)
  if @camera.is_almost(goal_now) { (@camera, @goal) = (goal_now, none) }
}
