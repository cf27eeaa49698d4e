// Where the viewer is looking. The camera follows a gesture at once (steering.stet), and glides to
// any other goal (glide.stet).
//
// What's being watched is kept clear of the panels in one of two ways. A court is one solid shape,
// so it's fitted into a rectangle (court_framing.stet). A story or a female is a few points that
// move and may straddle a panel, so the view is shifted until each is clear (mark_tracking.stet).
import browser
import shading { Vec2, vec2 }
import extra/gestures { Motion }
import ../rules/places { MaleId }
import ./area { Area }
import ./camera { Camera }
import ./court_framing { view_of_court }
import ./glide
import ./mark_tracking { keep_up_with_marks, view_of_marks }
import ./marks { Mark }
import ./steering

pub var camera = Camera.new(vec2(1280, 800))
pub live window = @camera.window
pub live shows_all = steering.shows_all(@camera)
var goal: Camera? = none
var has_window = false

// The camera keeps up with what's being watched, until the viewer moves it.
var is_tracking = false

// The view on the last frame, and the chief thing that it was keeping up with.
var last_seen: (Camera, Mark)? = none

pub fn fit_to(window: Vec2) {
  @camera = if @has_window { @camera.resized(window) } else { Camera.new(window) }
  @has_window = true
}

pub fn follow(motion: Motion) {
  (@camera, @goal, @is_tracking) = (steering.after_gesture(@camera, motion), none, false)
}

pub fn zoom(factor: F64) {
  (@goal, @is_tracking) = (steering.zoomed(@goal else @camera, F32(factor)), false)
}

pub fn start_tracking() { (@goal, @is_tracking, @last_seen) = (none, true, none) }

pub fn track_marks(marks: [Mark]) {
  if not @is_tracking { return }
  in_the_way = panels()
  if @last_seen is some((before, was)) {
    @camera = keep_up_with_marks(@camera, before, was, marks, in_the_way)
  }

  (@goal, @last_seen) = (view_of_marks(@camera, marks, in_the_way), (@camera, marks[0]))
}

pub fn track_court(court: MaleId, owner: Vec2) {
  if @is_tracking { @goal = view_of_court(@camera, court, owner, panels()) }
}

fn panels() -> List<Area> {
  document.query_selector_all(".panel, .corner").map(panel => {
    box = panel.get_bounding_client_rect()
    Area { low: vec2(F32(box.left), F32(box.top)), high: vec2(F32(box.right), F32(box.bottom)) }
  })
}

pub fn glide_on(seconds: F32) {
  goal_now = @goal?.resized(@camera.window) else return
  @camera = glide.toward(@camera, goal_now, seconds)
  if @camera.is_almost(goal_now) { (@camera, @goal) = (goal_now, none) }
}
