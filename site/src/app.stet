// The page, which draws the forest on each frame.
import browser
import gpu
import graphics
import shading { Camera2d, vec2 }
import ./art/brush { Lens }
import ./art/scene { Scenery }
import ./life/forest { Forest }
import ./life/land

var screen: HTMLCanvasElement? = none
var has_gpu: Bool? = none

// A browser may take its GPU away, as after a long sleep, and then have none for a while.
task find_gpu {
  loop {
    @has_gpu = await gpu.start()
    if @has_gpu == true {
      await gpu.lost()
      @has_gpu = none
    }

    await sleep(2s)
  }
}

task play {
  run while @has_gpu == true and @screen is some(canvas)

  scenery = Scenery.new()
  var forest = Forest.new(1)
  forest.skip(60)
  loop {
    now = await Window.next_frame()
    graphics.resize_to_display(canvas)
    pixel = 24 / F32(max(canvas.height, 1))
    size = vec2(F32(canvas.width), F32(canvas.height)) * pixel
    view = Camera2d { top_left: land.courts[130] - size / 2, size }
    scene.draw(canvas, scenery, forest, Lens { view, pixel, time: F32(now / 1000.0) })
  }
}

view Page() {
  <main>
    <canvas
      role="img"
      aria-label="A forest of bowerbirds' courts"
      on.mount={@screen = element}
    ></canvas>
    if @has_gpu == false { <p>"This page needs WebGPU."</p> }
  </main>
}
