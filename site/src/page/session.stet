// Runs the forest, and draws it on each frame.
import browser
import gpu
import graphics
import shading { Vec2, vec2 }
import ../art/scene { Scenery }
import ../life/courtship { Dance, StillLife }
import ../life/fashion { Fashion }
import ../life/forest { Forest }
import ../life/sowing { Choice, handful_size }
import ../life/story
import ../rules/places { MaleId }
import ../rules/trinkets { Color, TrinketId }
import ./attention
import ./crown
import ./touching
import ./tray
import ./viewpoint

pub table Pace | label: Str | rate: Int {
  paused       | "Pause"    | 0
  normal       | "Play"     | 1
  fast         | "Hurry"    | 5
}

// For someone who has asked for less motion, the forest starts as a still life.
pub var pace = if Window.matches_media("(prefers-reduced-motion: reduce)") {
  Pace.paused
} else {
  Pace.normal
}

pub var has_gpu: Bool? = none
var screen: HTMLCanvasElement? = none

// This is held by the GPU, so it's made when one is found and dropped when that's lost.
var scenery: Scenery? = none

// The panels show these copies of parts of the forest.
pub var fashion = Fashion.new()
pub var winner: MaleId? = none
pub var trophy: TrinketId? = none
pub var gallery: List<StillLife> = []
pub var stock = 0

// For each still life, how many of its trinkets the winner owns now.
pub var still_owned: List<Size> = []

pub type Request =
  | touch(at: Vec2, Choice)
  | pour(at: Vec2, Choice)
  | flood(Choice)
  | sweep(Color)
  | show_most_stolen

// What the viewer has asked for since the last frame.
var requests: List<Request> = []

pub fn ask(request: Request) {
  if @has_gpu == true { @requests.push(request) }
}

fn carry_out(request: Request, edit forest: Forest) {
  match request {
    :touch(at, choice) => {
      if forest.courtship.winner is some(id) and crown.covers(id, at, viewpoint.camera) {
        return attention.watch(:male(id))
      }

      if touching.subject_at(at, forest, viewpoint.camera.scale) is some(subject) {
        return attention.watch(subject)
      }

      if attention.subject is not none { return attention.look_away() }
      forest.scatter(choice, at, handful_size)
    }
    :pour(at, choice) => forest.scatter(choice, at, 2)
    :flood(choice) => forest.flood(choice)
    :sweep(color) => forest.sweep(color)
    :show_most_stolen => return attention.watch(:trinket(story.most_stolen(forest.grounds)))
  }

  // Trinkets have been thrown, and would hang in the air if the forest stayed paused.
  if @pace == :paused { @pace = :normal }
}

fn publish(forest: Forest) {
  attention.refresh(forest)
  @winner = forest.courtship.winner
  @trophy = forest.grounds.trophy?.trinket
  if @gallery != forest.courtship.gallery { @gallery = forest.courtship.gallery }
  @still_owned = @gallery.map(still => still.still_owned(forest.grounds.society.ledger))
  @stock = sowing.stock(forest.grounds, tray.choice)
  if @fashion != forest.fashion { @fashion = forest.fashion }
}

pub fn set_pace(pace: Pace) { @pace = pace }

pub fn draw_on(canvas: HTMLCanvasElement) { @screen = canvas }

pub fn paint(canvas: HTMLCanvasElement, visit: Dance) {
  graphics.resize_to_display(canvas)
  if @scenery is some(ready) { scene.draw_still_life(canvas, ready, visit) }
}

// A browser may take its GPU away, as after a long sleep, and then have none for a while.
task find_gpu {
  loop {
    @has_gpu = await gpu.start()
    if @has_gpu == true {
      @scenery = Scenery.new()
      await gpu.lost()
      (@has_gpu, @scenery) = (none, none)
    }

    await sleep(2s)
  }
}

// The forest is large and changes on every frame, so it's kept here and not in a var. It outlasts
// the GPU, which holds only the scenery.
task play {
  run while @screen is some(canvas)

  // The title is shown first, since the forest takes a moment to settle.
  _ = await Window.next_frame()
  var forest = Forest.settled()
  var last_frame = await Window.next_frame()
  loop {
    now = await Window.next_frame()

    // A hidden tab gets no frames, so the gap is limited.
    seconds = F32((now - last_frame).clamp(0.0, 100.0) / 1000.0)
    last_frame = now
    if @scenery is none { continue }

    viewpoint.fit_to(vec2(F32(max(canvas.client_width, 1)), F32(max(canvas.client_height, 1))))

    // A touch goes by the view that was drawn, so the glide comes after it.
    for request in replace(edit @requests, []) { carry_out(request, edit forest) }
    viewpoint.glide_on(seconds)
    for _ in 0..@pace.rate { forest.step(seconds) }
    publish(forest)

    graphics.resize_to_display(canvas)
    lens = viewpoint.camera.lens(canvas.width, forest.grounds.now)
    if @scenery is some(ready) { scene.draw(canvas, ready, forest, attention.details, lens) }
  }
}
