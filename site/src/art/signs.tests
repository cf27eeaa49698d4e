import shading { Camera2d }

pub const everything = Lens {
  view: Camera2d { top_left: Vec2.zero(), size: land.size },
  pixel: 0.1,
  point: 0.1,
  time: 0,
}

test "there's a ring for each thief with loot, where he took it from" {
  var forest = Forest.new(1)
  forest.skip(30)
  loot = forest.males
    .filter(male => male.pursuit == :stealing)
    .filter_map(male => forest.grounds.in_beak(male.id))
  rings = in_view(forest, 0, everything).filter(spark => spark.radius > 0)
  expect loot.size > 2
    and rings.map(ring => ring.at) == loot.map(id => forest.grounds.pieces[id].at)
}

test "fireflies come out only at night" {
  forest = Forest.new(1)
  expect in_view(forest, 0, everything).is_empty()
  expect in_view(forest, 1, everything).size == firefly_count
}

test "a female who celebrates leaps among hearts, and an admirer has only her sparkles" {
  var forest = Forest.new(1, start: 100.0)
  forest.skip(66)
  celebrants = forest.females.filter(female => female.mood == :celebrating)
  admirers = forest.females.filter(female => female.mood == :delighted)
  expect celebrants.size > 2 and admirers.size > 0

  hearts = hearts_in_view(forest, everything)
  expect hearts.size == celebrants.size * 9
  expect hearts.all(heart => celebrants.any(her => (her.body.at - heart.at).length() < 4.2))
  expect in_view(forest, 0, everything).count(spark => spark.color == gold) == admirers.size * 14

  for her in celebrants + admirers {
    if her.body.flourish < 1 { continue }
    heights = List.filled_by(20, k => Bird.of(her.body, her.id, F64(k) / 20.0).height)
    expect heights.any(height => height > 0.8) == (her.mood == :celebrating)
  }
}
