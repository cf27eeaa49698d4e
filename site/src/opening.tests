// What's so of the forest that the page opens on.
import ./life/forest { Forest }
import ./life/names { name_of_male }

test "left alone for ten minutes, the opening forest has the same days on every visit" {
  var forest = Forest.settled()
  forest.skip(600)
  days = forest.courtship.gallery.reversed()[1..]
  expect days.map(
    still => (still.day, name_of_male(still.best.male), still.votes, still.best.score)
  )
    == [
      (2, "Idris Burrow", 3, 2866),
      (3, "Jasper Sassafras", 3, 4248),
      (4, "Jules Sedge", 3, 5246),
      (5, "Otto Ironbark", 3, 4810),
    ]

  entries = forest.grounds.society.ledger.entries
  expect entries.sum(entry => entry.history.count(deed => deed.is_theft())) == 1899
}
