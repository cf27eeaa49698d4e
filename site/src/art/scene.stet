// Draws the forest, from the ground up.
import browser
import gpu { Buffer }
import graphics { Frame, RenderPass }
import shading { Vec2, black, gray, mix, smoothstep }
import ../life/courtship { Dance }
import ../life/details { Details }
import ../life/forest { Forest }
import ../life/land
import ../life/story { Story }
import ../rules/places { MaleId, male_count }
import ./birds { Bird }
import ./bowers { Stick }
import ./brush { Lens }
import ./daylight { Daylight }
import ./ferns { Frond }
import ./floor { Leaf }
import ./rosette { Rosette }
import ./signs
import ./sparks { Heart, Spark }
import ./stamps { stamp }
import ./still_life { lamplight }
import ./thread
import ./treasures { Treasure }

// The things that never move, which stay on the GPU.
pub type Scenery {
  leaves: Buffer<Leaf>,
  fronds: Buffer<Frond>,
  courts: Buffer<Vec2>,
  rims: Buffer<Stick>,
  walls: Buffer<Stick>,
}

pub fn Scenery.new() -> Scenery {
  Scenery {
    leaves: Buffer.of(floor.leaves()),
    fronds: Buffer.of(ferns.fronds()),
    courts: Buffer.of(land.courts),
    rims: Buffer.of(bowers.woven_sticks()),
    walls: Buffer.of(bowers.standing_sticks()),
  }
}

pub fn draw(
  canvas: HTMLCanvasElement,
  scenery: Scenery,
  forest: Forest,
  watched: Details?,
  lens: Lens,
) {
  light = Daylight.at(forest.grounds.now)
  Frame.new(canvas).render_to_screen(black, (edit pass) => {
    pass.camera = lens.view
    scenery.draw_undergrowth(edit pass, lens)
    scenery.draw_courts(edit pass, lens)
    pass.fill_with_alpha(:multiply, pixel => light.dapple(pixel.position_2d(), lens).opaque())
    draw_treasures(edit pass, treasures.lying_in_view(forest.grounds, lens), lens)
    draw_sticks(edit pass, scenery.walls, lens)
    draw_birds(edit pass, forest, lens)
    pass.fill_with_alpha(:multiply, _ => light.sun.opaque())
    draw_sparks(edit pass, signs.in_view(forest, light.night, lens), lens)
    draw_hearts(edit pass, signs.hearts_in_view(forest, lens), lens)
    match watched {
      some(:story(story)) => draw_story(edit pass, story, lens)
      some(:male(him)) => draw_sparks(edit pass, signs.around(forest.males[him.id], lens), lens)
      some(:female(her)) =>
        draw_sparks(edit pass, [signs.ring_around(forest.females[her.id].body, lens)], lens)
      none => {}
    }

    if Rosette.of(forest, lens.point) is some(mark) { draw_rosette(edit pass, mark, lens) }
  })
}

// The trinkets are drawn last, so that no stick or shade hides any of them.
pub fn draw_still_life(canvas: HTMLCanvasElement, scenery: Scenery, visit: Dance) {
  lens = still_life.lens_for(visit.male, canvas.width)
  Frame.new(canvas).render_to_screen(black, (edit pass) => {
    pass.camera = lens.view
    scenery.draw_undergrowth(edit pass, lens)
    scenery.draw_courts(edit pass, lens, only: visit.male)
    draw_sticks(edit pass, scenery.walls, lens, only: visit.male)
    pass.fill_with_alpha(:multiply, pixel => lamplight(pixel.uv).opaque())
    draw_treasures(edit pass, still_life.treasures_at(visit), lens)
  })
}

fn Scenery.draw_undergrowth(self, edit pass: RenderPass, lens: Lens) {
  pass.fill(pixel => floor.color_at(pixel.position_2d(), lens))
  stamp(edit pass, @leaves, leaf => leaf.quad(), (leaf, uv) => leaf.color_at(uv, lens))
  stamp(edit pass, @fronds, frond => frond.shadow_quad(lens), (frond, uv) => frond.shadow_at(uv))
  stamp(edit pass, @fronds, frond => frond.quad(lens), (frond, uv) => frond.color_at(uv, lens))
}

fn Scenery.draw_courts(self, edit pass: RenderPass, lens: Lens, only: MaleId? = none) {
  part = only.map(court => share_of(court, @courts.size))
  stamp(
    edit pass,
    @courts,
    at => bowers.court_quad(at),
    (at, uv) => bowers.court_color(at, uv),
    part: part,
  )
  draw_sticks(edit pass, @rims, lens, only: only)
}

fn draw_sticks(edit pass: RenderPass, sticks: Buffer<Stick>, lens: Lens, only: MaleId? = none) {
  part = only.map(court => share_of(court, sticks.size))
  stamp(edit pass, sticks, one => one.quad(lens), (one, uv) => one.color_at(uv, lens), part: part)
}

// The courts' things are kept a court at a time, and each court has as many.
fn share_of(court: MaleId, count: Size) -> (Size, Size) {
  (count / male_count * court, count / male_count * (court + 1))
}

// The forest dims, except around the trinket, so that its thread stands out.
fn draw_story(edit pass: RenderPass, story: Story, lens: Lens) {
  here = story.stops().last() else return
  pass.fill_with_alpha(:multiply, pixel => {
    gray(mix(0.4, 1, smoothstep(3.5, 0.6, (pixel.position_2d() - here).length()))).opaque()
  })

  draw_sparks(edit pass, thread.sparks_for(story, lens), lens)
}

fn draw_sparks(edit pass: RenderPass, shown: [Spark], lens: Lens) {
  stamp(edit pass, Buffer.of(shown), one => one.quad(lens), (one, uv) => one.color_at(uv, lens))
}

fn draw_hearts(edit pass: RenderPass, shown: [Heart], lens: Lens) {
  stamp(edit pass, Buffer.of(shown), one => one.quad(), (one, uv) => one.color_at(uv, lens))
}

fn draw_rosette(edit pass: RenderPass, mark: Rosette, lens: Lens) {
  stamp(edit pass, Buffer.of([mark]), one => one.quad(), (one, uv) => one.color_at(uv, lens))
}

fn draw_treasures(edit pass: RenderPass, shown: [Treasure], lens: Lens) {
  stamp(edit pass, Buffer.of(shown), one => one.quad(lens), (one, uv) => one.color_at(uv, lens))
}

fn draw_birds(edit pass: RenderPass, forest: Forest, lens: Lens) {
  var flock = List<Bird>(), carried = List<Treasure>()
  for male in forest.males {
    if not lens.shows(male.body.at, 5) { continue }
    bird = Bird.of(male.body, male.id, forest.grounds.now)
    flock.push(bird)
    if forest.grounds.in_beak(male.id) is some(id) { carried.push(Treasure.of(id, bird.beak())) }
  }

  for k, female in forest.females {
    if lens.shows(female.body.at, 5) {
      flock.push(Bird.of(female.body, k, forest.grounds.now, is_female: true))
    }
  }

  flock.sort_by(bird => bird.nearness())
  shown = Buffer.of(flock)
  stamp(edit pass, shown, bird => bird.shadow_quad(), (bird, uv) => bird.shadow_at(uv))
  stamp(edit pass, shown, bird => bird.quad(), (bird, uv) => bird.color_at(uv, lens))
  draw_treasures(edit pass, carried, lens)
}
