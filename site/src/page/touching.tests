import ../rules/trinkets { supply }

test "every trinket in the forest can be touched, whether it's loose, on show or being carried" {
  var forest = Forest.new(8)
  forest.skip(40)
  for id in 0..supply {
    if forest.grounds.place_of(id) is :tin(_) { continue }
    at = position_of(id, forest)

    // Two that were dropped in the very same spot can't be told apart.
    touched = trinket_at(at, forest, 35) else panic("nothing was touched")
    expect position_of(touched, forest) == at
  }

  expect trinket_at(vec2(-3, -3), forest, 35) is none
}
