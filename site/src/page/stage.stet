// The canvas, and what the pointer and the keys do on it.
import browser
import shading { Vec2, vec2 }
import extra/gestures { Motion, Pointers }
import ./attention
import ./session
import ./tray
import ./viewpoint

// With Shift, an arrow moves this many CSS pixels, which is too few to step over a trinket.
const nudge = 8.0

var pointers = Pointers.new()
var is_by_mouse = true

// Where the pointer is in the window.
var pointer = Vec2.zero()

// A press that stays still for a moment pours trinkets, and goes on pouring wherever it's dragged.
type Grip = free | pressed | pouring
var grip = Grip.free

fn touch(in_window: Vec2) {
  session.ask(:touch(viewpoint.camera.to_forest(in_window), tray.choice))
}

task pour {
  run while @grip != :free

  await sleep(450ms)
  @grip = :pouring
  attention.look_away()
  loop {
    session.ask(:pour(viewpoint.camera.to_forest(@pointer), tray.choice))
    await sleep(60ms)
  }
}

// Once the viewer has gone to another tab or window, or to the browser's menu, the page may never
// hear him let go.
task let_go {
  window.on_contextmenu(event => {
    // A phone takes a finger or a pen that's held still as asking for its menu, but here it pours.
    if @pointers.count() > 0 and not @is_by_mouse { event.prevent_default() } else { end_press() }
  })

  loop {
    await Window.wait_for(["visibilitychange", "blur"])
    end_press()
  }
}

fn end_press() { (@pointers, @grip) = (Pointers.new(), :free) }

fn press(event: PointerEvent) {
  if event.button != 0 { return }
  @pointers.press(event)
  @is_by_mouse = not event.touch and not event.pen
  @pointer = vec2(F32(event.x), F32(event.y))
  @grip = if @pointers.count() == 1 { :pressed } else { :free }
}

fn move(event: PointerEvent) {
  @pointer = vec2(F32(event.x), F32(event.y))
  if @pointers.move(event) is some(motion) and @grip != :pouring {
    @grip = :free
    viewpoint.follow(motion)
  }
}

fn lift(event: PointerEvent) {
  if @pointers.lift(event) and @grip == :pressed { touch(@pointer) }
  @grip = :free
}

fn press_key(event: KeyEvent) {
  window = viewpoint.camera.window
  if event.key == "Enter" { touch(window / 2) }
  if gestures.key(event, F64(window.x), F64(window.y)) is some(motion) {
    event.prevent_default()
    viewpoint.follow(if event.shift { as_nudge(motion) } else { motion })
  }
}

fn as_nudge(motion: Motion) -> Motion {
  Motion { ..motion, dx: motion.dx.clamp(-nudge, nudge), dy: motion.dy.clamp(-nudge, nudge) }
}

pub view Stage() {
  <canvas
    role="img"
    aria-label="A forest of bowerbirds' courts. Arrow keys move, finely with Shift, + and - zoom, and Enter touches the middle."
    tabindex="0"
    on.mount={session.draw_on(element)}
    on.keydown={press_key(event)}
    on.pointerdown={press(event)}
    on.pointermove={move(event)}
    on.pointerup={lift(event)}
    on.pointercancel={
      @pointers.cancel(event)
      @grip = :free
    }
    on.wheel={
      event.prevent_default()
      viewpoint.follow(gestures.wheel(event, always_zooms: true))
    }
  ></canvas>
  <div class="aim"></div>
}
