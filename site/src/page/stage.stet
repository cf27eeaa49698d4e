// The canvas, and what the pointer and the keys do on it.
import browser
import shading { Vec2, vec2 }
import extra/gestures { Pointers }
import ../life/sowing { handful_size }
import ./session
import ./tray
import ./viewpoint

var pointers = Pointers.new()

// Where the pointer is in the window.
var pointer = Vec2.zero()

// A press that stays still for a moment pours trinkets, and goes on pouring wherever it's dragged.
type Grip = free | pressed | pouring
var grip = Grip.free

fn scatter(in_window: Vec2, count: Int) {
  session.ask(:scatter(tray.choice, viewpoint.camera.to_forest(in_window), count))
}

task pour {
  run while @grip != :free

  await sleep(350ms)
  @grip = :pouring
  loop {
    scatter(@pointer, 2)
    await sleep(60ms)
  }
}

fn press(event: PointerEvent) {
  if event.button != 0 { return }
  @pointers.press(event)
  @pointer = vec2(F32(event.x), F32(event.y))
  @grip = if @pointers.count() == 1 { :pressed } else { :free }
}

fn move(event: PointerEvent) {
  @pointer = vec2(F32(event.x), F32(event.y))
  if @pointers.move(event) is some(motion) and @grip != :pouring {
    @grip = :free
    viewpoint.follow(motion)
  }
}

fn lift(event: PointerEvent) {
  if @pointers.lift(event) and @grip == :pressed { scatter(@pointer, handful_size) }
  @grip = :free
}

fn press_key(event: KeyEvent) {
  window = viewpoint.camera.window
  if event.key == "Enter" { scatter(window / 2, handful_size) }
  if gestures.key(event, F64(window.x), F64(window.y)) is some(motion) {
    event.prevent_default()
    viewpoint.follow(motion)
  }
}

pub view Stage() {
  <canvas
    role="img"
    aria-label="A forest of bowerbirds' courts. Arrow keys move, + and - zoom, and Enter scatters."
    tabindex="0"
    on.mount={session.draw_on(element)}
    on.keydown={press_key(event)}
    on.pointerdown={press(event)}
    on.pointermove={move(event)}
    on.pointerup={lift(event)}
    on.pointercancel={
      @pointers.cancel(event)
      @grip = :free
    }
    on.wheel={
      event.prevent_default()
      viewpoint.follow(gestures.wheel(event, always_zooms: true))
    }
  ></canvas>
}
