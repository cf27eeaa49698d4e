// The canvas, and what the pointer and the keys do on it.
import browser
import extra/gestures { Pointers }
import ./session
import ./viewpoint

var pointers = Pointers.new()

fn press_key(event: KeyEvent) {
  window = viewpoint.camera.window
  if gestures.key(event, F64(window.x), F64(window.y)) is some(motion) {
    event.prevent_default()
    viewpoint.follow(motion)
  }
}

pub view Stage() {
  <canvas
    role="img"
    aria-label="A forest of bowerbirds' courts. The arrow keys move about it, and + and - zoom."
    tabindex="0"
    on.mount={session.draw_on(element)}
    on.keydown={press_key(event)}
    on.pointerdown={@pointers.press(event)}
    on.pointermove={if @pointers.move(event) is some(motion) { viewpoint.follow(motion) }}
    on.pointerup={@pointers.lift(event)}
    on.pointercancel={@pointers.cancel(event)}
    on.wheel={
      event.prevent_default()
      viewpoint.follow(gestures.wheel(event, always_zooms: true))
    }
  ></canvas>
}
