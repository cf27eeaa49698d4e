import ../life/forest { Forest, with_loose_trophy }
import ./birds { Bird }

test "the mark is on the trophy in a court or in a beak, wherever the rivals take it" {
  var forest = Forest.settled(), lain = 0, carried = 0
  id = forest.grounds.trophy?.trinket else panic("there's no trophy")
  while forest.courtship.day == 2 {
    mark = Rosette.of(forest, 0.03) else panic("it isn't marked")
    if forest.grounds.place_of(id) is :beak(male) {
      expect mark.at == Bird.of(forest.males[male].body, male, forest.grounds.now).beak()
      carried += 1
    } else if forest.grounds.pieces[id].progress(forest.grounds.now) == 1 {
      expect mark.at == forest.grounds.pieces[id].at
      lain += 1
    }

    forest.step(0.25)
  }

  // A flight from one court to the next takes about two seconds.
  expect lain > 100 and carried >= 8
}

test "a loose trophy is marked until it's swept up, and with no trophy nothing is" {
  var (forest, id) = with_loose_trophy()
  expect Rosette.of(forest, 0.03)?.at == forest.grounds.pieces[id].at
  forest.sweep(:white)
  forest.step(0.7)
  expect forest.grounds.trophy?.trinket == id and Rosette.of(forest, 0.03) is none
  expect Rosette.of(Forest.new(1), 0.03) is none
}
