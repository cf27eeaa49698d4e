// The page: the forest fills the window, and a few panels lie over it.
import icons { Icon }
import extra/zoomable/buttons
import ./page/session { Pace }
import ./page/stage { Stage }
import ./page/viewpoint

view Page() {
  <main class="dark">
    <Stage/>
    <header class="masthead">
      <h1>"Borrowed " <em>"Blue"</em> " Things"</h1>
      if session.has_gpu == false {
        <p role="alert">"This page needs a browser that has WebGPU."</p>
      }
    </header>
    <div class="corner">
      <Paces/>
      <buttons.Buttons
        can_zoom_in={viewpoint.camera.can_zoom_in()}
        can_zoom_out={viewpoint.camera.can_zoom_out()}
        on.zoom={viewpoint.zoom(value)}
      />
    </div>
  </main>
}

view Paces() {
  <div class="segmented" role="group" aria-label="Pace">
    for pace in Pace.all {
      <button
        class="icon"
        aria-label={pace.label}
        title={pace.label}
        aria-pressed={session.pace == pace}
        on.click={session.set_pace(pace)}
      >
        <Icon
          name={match pace {
            :paused => icons.pause
            :normal => icons.play
            :fast => icons.fast_forward
          }}
        />
      </button>
    }
  </div>
}
