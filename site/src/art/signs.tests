import shading { Camera2d }

pub const everything = Lens {
  view: Camera2d { top_left: Vec2.zero(), size: land.size },
  pixel: 0.1,
  point: 0.1,
  time: 0,
}

test "there's a ring for each thief with loot, where he took it from" {
  var forest = Forest.new(1)
  forest.skip(30)
  loot = forest.males
    .filter(male => male.pursuit == :stealing)
    .filter_map(male => forest.grounds.in_beak(male.id))
  rings = in_view(forest, 0, everything).filter(spark => spark.radius > 0)
  expect loot.size > 2
    and rings.map(ring => ring.at) == loot.map(id => forest.grounds.pieces[id].at)
}

test "fireflies come out only at night" {
  forest = Forest.new(1)
  expect in_view(forest, 0, everything).is_empty()
  expect in_view(forest, 1, everything).size == firefly_count
}
