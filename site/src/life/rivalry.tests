// The males and the trophy. The males here act, but don't glance about, so a test knows each sight.
import ../rules/places { BirdId }
import ../rules/trinkets { Color, Kind, TrinketId, color_of }
import ./designs { Slot }
import ./errands { Errand }
import ./grounds { Grounds, show }
import ./land
import ./male { Male, act, begin }
import ./trophy { Trophy }
import ./visitor { furnish }

// The rival's court is next to the winner's, and the outsider's is next only to the rival's.
const winner = 50
const rival = 51
const outsider = 52

expect land.neighbors[winner].has(rival) and land.neighbors[rival].has(outsider)
expect not land.neighbors[winner].has(outsider)

fn lose(edit grounds: Grounds, color: Color, kind: Kind, near: BirdId) -> TrinketId {
  at = land.courts[near]
  grounds.scatter(color, kind, at, at, true) else panic("the tin is empty")
}

fn give(edit grounds: Grounds, bird: BirdId, color: Color, kind: Kind, slot: Slot) -> TrinketId {
  id = lose(edit grounds, color, kind, bird)
  expect grounds.make_in_place(id, :pick_up(bird))
  expect grounds.display(bird, land.courts[bird], slot)
  id
}

fn crown(edit grounds: Grounds, trinket: TrinketId) {
  grounds.set_trophy(Trophy { trinket, winner, day: 1 })
}

// Lets him finish the errand in hand, and returns the next.
fn go_on(edit male: Male, edit grounds: Grounds) -> Errand {
  act(edit male, edit grounds, 30)
  male.errand
}

// Has him fetch a new trinket of this color and set it down, and returns what he does next.
fn bring_home(edit male: Male, color: Color, edit grounds: Grounds) -> Errand {
  found = lose(edit grounds, color, :petal, male.id)
  begin(edit male, :fetch(found), edit grounds)
  expect go_on(edit male, edit grounds) is :set_down(_, _)
  go_on(edit male, edit grounds)
}

// A male has 30 reds and a white button, which is worth far less to him than anything else.
fn with_button(bird: BirdId) -> (Grounds, Male, TrinketId) {
  var grounds = Grounds.new(1)
  furnish(edit grounds, bird, List.filled(30, Color.red))
  button = give(edit grounds, bird, :white, :button, 30)
  show(edit grounds, bird, [(:blue, 2), (:red, 6), (:green, 9), (:white, 53)])
  male = Male.new(bird, edit grounds)
  (grounds, male, button)
}

fn farthest_red(grounds: Grounds, bird: BirdId) -> TrinketId? {
  grounds.in_court(bird).filter(id => color_of(id) == :red).max_by(id => grounds.pieces[id].slot)
}

test "a rival parts with the least loved of the rest, where any other male throws the trophy out" {
  bird = each(winner, rival, outsider)
  var (grounds, male, button) = with_button(bird)
  crown(edit grounds, button)
  :weed(unloved) = bring_home(edit male, :blue, edit grounds) else panic("he has room")
  expect unloved == if bird == outsider { button } else { farthest_red(grounds, bird) }
}

test "he finishes throwing out something that becomes the trophy as he does" {
  var (grounds, male, button) = with_button(rival)
  expect bring_home(edit male, :blue, edit grounds) == :weed(button)
  crown(edit grounds, button)
  expect go_on(edit male, edit grounds) is :throw_out(_)
  _ = go_on(edit male, edit grounds)
  expect grounds.place_of(button) is :ground(_)
}

test "a worthless trophy doesn't set a rival fetching a thing that he'd throw straight out again" {
  var (grounds, male, button) = with_button(rival)
  crown(edit grounds, button)
  green = lose(edit grounds, :green, :petal, rival)
  for _ in 0..600 { male.step(edit grounds, 0.25) }
  expect grounds.society.ledger.entries[green].history.size == 1
}
