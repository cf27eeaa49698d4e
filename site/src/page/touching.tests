import shading { Camera2d }
import ../art/brush { Lens }
import ../life/sowing { Choice }
import ../rules/trinkets { supply }

// This shows everything, at life size and with sharp edges.
const lens = Lens {
  view: Camera2d { top_left: vec2(-50, -50), size: land.size + 100 },
  pixel: 0.0001,
  point: 0.0001,
  time: 0,
}

test "every trinket in the forest can be touched, whether it's loose, on show or being carried" {
  var forest = Forest.new(8)
  forest.skip(40)
  for id in 0..supply {
    if forest.grounds.place_of(id) is :tin(_) { continue }
    at = position_of(id, forest)

    // Two that were dropped in the very same spot can't be told apart.
    touched = trinket_at(at, forest, 35) else panic("nothing was touched")
    expect position_of(touched, forest) == at
  }

  expect trinket_at(vec2(-3, -3), forest, 35) is none
}

test "a trinket that's in the air is touched where it's drawn" {
  var forest = Forest.new(1)
  forest.scatter(Choice { color: :red, kind: none }, vec2(-9, 50), 1)
  id = forest.grounds.loose_near(vec2(1, 50), 3)[0]
  drawn = treasures.lying_in_view(forest.grounds, lens).filter(treasure => treasure.at.x < 0)
  expect drawn.size == 1 and subject_at(drawn[0].at, forest, 35) == Subject.trinket(id)
}

test "a touch on a heap finds the trinket that's on top" {
  var forest = Forest.new(1)
  forest.scatter(Choice { color: :red, kind: :button }, vec2(-9, -9), 9)
  forest.step(0.7)
  heap = forest.grounds.loose_near(vec2(1, 1), 0.01)
  top = heap.max() else panic("there's no heap")
  expect heap.size == 9 and subject_at(vec2(1, 1), forest, 35) == Subject.trinket(top)
}

test "a touch on a male's breast finds him, and not a trinket that he hides" {
  forest = Forest.new(1)
  for male in forest.males {
    expect subject_at(male.body.middle(), forest, 35) == Subject.male(male.id)
  }
}
