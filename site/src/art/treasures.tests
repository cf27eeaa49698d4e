import ../life/forest { Forest }
import ./signs { everything }

test "each trinket that's loose or on show is drawn once, where it rests, and no other is drawn" {
  var forest = Forest.new(8)
  forest.skip(40)

  // This lets whatever is in the air come down.
  var grounds = copy forest.grounds
  grounds.pass_time(1.0)

  var lying = List<Treasure>()
  for id in 0..supply {
    if grounds.place_of(id) is :ground(_) | :court(_) {
      lying.push(Treasure.of(id, grounds.pieces[id].at))
    }
  }

  expect forest.males.count(male => grounds.in_beak(male.id) is not none) > 10
  expect lying.size > 7000 and lying_in_view(grounds, everything) == lying
}
