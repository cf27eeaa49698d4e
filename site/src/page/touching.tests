import shading { Camera2d, Quad, random }
import ../art/brush { Lens }
import ../life/sowing { Choice }
import ../rules/trinkets { supply }

// This shows everything, at life size and with sharp edges.
const lens = Lens {
  view: Camera2d { top_left: vec2(-50, -50), size: land.size + 100 },
  pixel: 0.0001,
  point: 0.0001,
  time: 0,
}

test "every trinket that isn't hidden can be touched, whether it's loose, on show or being carried" {
  var forest = Forest.new(8)
  forest.skip(40)
  for id in 0..supply {
    if forest.grounds.place_of(id) is :tin(_) { continue }
    at = position_of(id, forest)

    touched = subject_at(at, forest, 35)
    if touched == Subject.trinket(id) { continue }

    // Something else has to be in front of it.
    match picture_around(at, forest).last_where(shape => shape.is_solid_at(at)) {
      some(:treasure(top)) => expect top != drawn(id, forest) and is_trinket(touched, top)
      some(:bird(bird, _)) => expect touched == bird
      none => panic("it isn't drawn")
    }
  }

  expect subject_at(vec2(-3, -3), forest, 35) is none
}

test "a trinket that's in the air is touched where it's drawn" {
  var forest = Forest.new(1)
  forest.scatter(Choice { color: :red, kind: none }, vec2(-9, 50), 1)
  id = forest.grounds.loose_near(vec2(1, 50), 3)[0]
  drawn = treasures.lying_in_view(forest.grounds, lens).filter(treasure => treasure.at.x < 0)
  expect drawn.size == 1 and subject_at(drawn[0].at, forest, 35) == Subject.trinket(id)
}

test "a touch on a heap finds the trinket that's on top" {
  var forest = Forest.new(1)
  forest.scatter(Choice { color: :red, kind: :button }, vec2(-9, -9), 9)
  forest.step(0.7)
  heap = forest.grounds.loose_near(vec2(1, 1), 0.01)
  top = heap.max() else panic("there's no heap")
  expect heap.size == 9 and subject_at(vec2(1, 1), forest, 35) == Subject.trinket(top)
}

test "a touch on a male's breast finds him, and not a trinket that he hides" {
  forest = Forest.new(1)
  for male in forest.males {
    expect subject_at(male.body.middle(), forest, 35) == Subject.male(male.id)
  }
}

test "a touch on or just beside a female in an avenue finds her, and one on its wall finds him" {
  forest = Forest.new(1)
  for her in forest.females {
    expect subject_at(her.body.middle(), forest, 35) == Subject.female(her.id)
    expect subject_at(her.body.middle() - vec2(0.3, 0.8), forest, 35) == Subject.female(her.id)
    expect subject_at(her.body.middle() - vec2(1, 0.5), forest, 35) == Subject.male(her.court)
  }
}

type Shape = treasure(Treasure) | bird(Subject, Bird)

// The trinkets and birds that are drawn around a point, from back to front.
fn picture_around(at: Vec2, forest: Forest) -> List<Shape> {
  close_up = Lens { ..lens, view: Camera2d { top_left: at - 9, size: vec2(18, 18) } }
  males = forest.males
    .filter(male => close_up.shows(male.body.at, 5))
    .map(male => (male.id, Bird.of(male.body, male.id, forest.grounds.now)))
  females = forest.females
    .filter(her => close_up.shows(her.body.at, 5))
    .map(
      her => (
        Subject.female(her.id),
        Bird.of(her.body, her.id, forest.grounds.now, is_female: true),
      )
    )
  birds = males.map(((id, bird)) => (Subject.male(id), bird)) + females

  var shapes = treasures.lying_in_view(forest.grounds, close_up).map(one => Shape.treasure(one))
  for (subject, bird) in birds.sorted_by(((_, bird)) => bird.at.y + bird.height * 3) {
    shapes.push(:bird(subject, bird))
  }

  for (id, bird) in males {
    if forest.grounds.in_beak(id) is some(held) {
      shapes.push(:treasure(Treasure.of(held, bird.beak())))
    }
  }

  shapes
}

fn uv_in(quad: Quad, at: Vec2) -> Vec2? {
  offset = (at - quad.center) / vec2(quad.across.x, quad.down.y)
  if offset.max_abs_component() < 1 { (offset + 1) / 2 } else { none }
}

// This asks its shader. A trinket's shadow is never so dark as to count.
fn Shape.is_solid_at(self, at: Vec2) -> Bool {
  match self {
    :treasure(one) => uv_in(one.quad(lens), at) is some(uv) and one.color_at(uv, lens).a > 0.8
    :bird(_, bird) => uv_in(bird.quad(), at) is some(uv) and bird.color_at(uv, lens).a > 0.5
  }
}

fn is_trinket(subject: Subject?, shown: Treasure) -> Bool {
  subject is some(:trinket(id)) and Treasure.of(id, shown.at).quirk == shown.quirk
}

test "wherever a trinket or a bird shows in the picture, that's what a touch there finds" {
  var forest = Forest.new(8), trinkets = 0, males = 0, females = 0
  forest.skip(30)
  for court in 0..240 by 10 {
    // Heaps are poured, and some are swept up again, so that things are in the air and fading.
    center = land.courts[court] + vec2(3, 0)
    forest.scatter(Choice { color: :red, kind: none }, center + vec2(2, 0), 60)
    forest.step(F32(court % 70) / 100)
    if court % 30 == 0 { forest.sweep(:red) }
    forest.step(0.1)

    picture = picture_around(center, forest)
    for k in 0..600 {
      at = center + (vec2(random(k), random(k + 999)) - 0.5) * 9
      match picture.last_where(shape => shape.is_solid_at(at)) {
        some(:treasure(top)) => {
          expect is_trinket(subject_at(at, forest, 35), top)
          trinkets += 1
        }
        some(:bird(subject, bird)) => {
          expect subject_at(at, forest, 35) == subject
          if bird.is_female { females += 1 } else { males += 1 }
        }
        none => {}
      }
    }
  }

  expect trinkets > 1000 and males > 100 and females > 10
}
