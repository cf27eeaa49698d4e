import shading { vec2 }
import ../rules/trinkets { Color }
import ./grounds { give, lose, show }

const male = 3
const spot = vec2(5, 5)

test "one blue thing among red ones doesn't make blue dearer, in a glance or a look around" {
  var grounds = Grounds.new(each(1..6))
  show(edit grounds, male, [(:blue, 5), (:white, 235)])
  for color in [Color.blue, :red, :red, :red, :red] { lose(edit grounds, color, spot) }
  expect grounds.society.minds[male].taste.worth(:blue) == 9090

  if each(true, false) {
    _ = glance(male, spot, edit grounds)
  } else {
    _ = look_around(male, spot, 0, edit grounds)
  }

  taste = grounds.society.minds[male].taste
  expect taste.worth(:blue) <= 9090 and taste.times_seen(:red) == 4
}

// The courts that he sets off for, when this neighbor has got a thing that he hasn't seen.
fn raids_after(neighbor: MaleId, color: Color, is_guarded: Bool) -> List<Errand> {
  var grounds = Grounds.new(1)
  known = land.neighbors[male][0]
  expect grounds.look_into(male, land.courts[known], known)
  show(edit grounds, male, [(:red, 100)])

  give(edit grounds, neighbor, color, 0, kind: :glass)
  grounds.set_guarded(neighbor, is_guarded)
  List.filled_by(100, _ => raid(male, 0, edit grounds))
}

test "what he hasn't seen has no part in which court he raids" {
  neighbor = each(land.neighbors[male])
  expect raids_after(neighbor, :blue, false) == raids_after(neighbor, :red, true)
}
