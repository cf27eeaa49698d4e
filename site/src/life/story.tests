import shading { vec2 }
import ./designs { slot_position }
import ./forest { Forest }
import ./grounds { lose, put_on_show }
import ./land

test "a story has every owner in order, and stops where each of them kept it" {
  var grounds = Grounds.new(1)
  id = lose(edit grounds, :blue, vec2(3, 3), kind: :glass)
  put_on_show(edit grounds, 0, id, 4)
  grounds.pass_time(70.0)
  grounds.set_guarded(0, false)
  expect grounds.look_into(1, land.courts[0], 0)
  expect grounds.make_in_place(id, :steal(1))
  expect Story.of(id, vec2(9, 9), grounds).whereabouts == "In Otto Mossbank's beak"
  expect most_stolen(grounds) == id

  expect grounds.drop(1, vec2(4, 7), vec2(2, 8)) and grounds.sweep_up(id, by_viewer: false)
  grounds.pass_time(55.0)
  story = Story.of(id, vec2(2, 8), grounds)
  expect story.title == "Blue piece of glass" and story.whereabouts == "Back in your tin"
  expect story.chapters.map(chapter => "{chapter.words}, {chapter.ago}") == [
    "Scattered by you, 2 min ago",
    "Found by Jasper Fernside, 2 min ago",
    "Stolen by Otto Mossbank from Jasper Fernside, 55 s ago",
    "Thrown out by Otto Mossbank, 55 s ago",
    "Tidied away by a passer-by, 55 s ago",
  ]
  expected = [vec2(3, 3), slot_position(0, 4), vec2(4, 7), vec2(2, 8)]
  expect story.stops().size == 4
  for k, stop in story.stops() { expect (stop - expected[k]).length() < 0.02 }
}

test "a path calls at the court of each bird who has had the trinket, however he parted with it" {
  var forest = Forest.new(5), stolen = 0, thrown_out = 0
  forest.skip(60)
  for id, entry in forest.grounds.society.ledger.entries {
    story = Story.of(id, forest.grounds.pieces[id].at, forest.grounds)
    for k in 1..entry.history.size {
      :male(owner) = entry.history[k].from else continue
      stop = story.chapters[k - 1].stop else panic("an owner has no stop")
      expect (stop - land.courts[owner]).length() < 3.2
      if entry.history[k].is_theft() { stolen += 1 } else { thrown_out += 1 }
    }
  }

  expect stolen > 100 and thrown_out > 100
}
