import ../rules/trinkets { supply_of_each_color }

// ## Setting a scene, for any test of the birds

// The loose trinkets that a male has only just counted.
pub fn counted_by(grounds: Grounds, male: MaleId) -> List<TrinketId> { grounds.just_noticed[male] }

// Shows a male so many things of each color, in turn.
pub fn show(edit grounds: Grounds, male: MaleId, past: [(Color, Int)]) {
  society.show(edit grounds.society, male, past)
}

pub fn show_all_but(edit grounds: Grounds, male: MaleId, unseen: [Color]) {
  society.show_all_but(edit grounds.society, male, unseen)
}

// Has a new trinket fall from the tin near a point. It's of any kind, unless one is given.
pub fn lose(
  edit grounds: Grounds,
  color: Color,
  at: Vec2,
  kind: Kind? = none,
) -> ignorable TrinketId {
  grounds.scatter(color, kind, at, at, by_viewer: true) else panic("the tin is empty")
}

// Has a male pick up a loose trinket, and set it in a slot of his court.
pub fn put_on_show(edit grounds: Grounds, male: MaleId, id: TrinketId, slot: Slot) {
  expect grounds.make_in_place(id, :pick_up(male))
  expect grounds.display(male, land.courts[male], slot)
}

// Puts a new trinket in a male's court.
pub fn give(
  edit grounds: Grounds,
  male: MaleId,
  color: Color,
  slot: Slot,
  kind: Kind? = none,
) -> ignorable TrinketId {
  id = lose(edit grounds, color, land.courts[male], kind: kind)
  put_on_show(edit grounds, male, id, slot)
  id
}

// Gives him a trinket of each of these colors, from the place of honor outward.
pub fn furnish(edit grounds: Grounds, male: MaleId, colors: [Color]) {
  for slot, color in colors { give(edit grounds, male, color, slot) }
}

// ## The tests

test "what's scattered on a court rolls out of it, and can be found where it lies" {
  var grounds = Grounds.new(1)
  id = grounds.scatter(:pink, :petal, land.courts[7], land.courts[7], true) else panic("no petal")
  expect kind_of(id) == :petal and trinkets.color_of(id) == :pink
  expect grounds.loose_near(land.courts[7], land.court_radius).is_empty()
  expect grounds.loose_near(grounds.pieces[id].at, 0.1) == [id]
}

test "the tin runs out of one kind, and then of them all" {
  var grounds = Grounds.new(1)
  at = vec2(5, 5)
  for _ in 0..supply_of_each_color / 3 {
    expect grounds.scatter(:red, :glass, at, at, true) is not none
  }

  expect grounds.scatter(:red, :glass, at, at, true) is none
  for _ in 0..supply_of_each_color / 3 * 2 {
    expect grounds.scatter(:red, none, at, at, true) is not none
  }

  expect grounds.scatter(:red, none, at, at, true) is none
}

test "setting a trinket in a slot that's taken moves the other to the first free one" {
  var grounds = Grounds.new(1)
  (first, second, third) =
    (give(edit grounds, 4, :red, 0), give(edit grounds, 4, :red, 2), give(edit grounds, 4, :red, 0))
  expect [first, second, third].map(id => grounds.pieces[id].slot) == [1, 2, 0]
  expect grounds.pieces[first].at == slot_position(4, 1)
}

fn times_seen(grounds: Grounds) -> Int {
  Color.all.sum(color => grounds.society.minds[0].taste.times_seen(color))
}

test "the last 20 loose trinkets that he counted aren't seen again, wherever they come in a sight" {
  var grounds = Grounds.new(1)
  grounds.notice(0, List.filled_by(20, id => id))
  grounds.notice(0, if each(true, false) { [0, 20] } else { [20, 0] })
  expect times_seen(grounds) == 21
  grounds.notice(0, [1, 20])
  expect times_seen(grounds) == 21
  grounds.notice(0, [0])
  expect times_seen(grounds) == 22
}

test "a bird can see into a court from just outside its rim, and from no farther" {
  var grounds = Grounds.new(1)
  id = give(edit grounds, 4, :red, 0)
  expect not grounds.look_into(0, land.courts[4] + vec2(0, 4.3), 4)
  expect not grounds.society.has_seen(0, id, 4) and times_seen(grounds) == 0
  expect grounds.look_into(0, land.courts[4] + vec2(0, 4.1), 4)
  expect grounds.society.has_seen(0, id, 4) and times_seen(grounds) == 1
}

test "the search for loose trinkets finds all that are in reach, even at the forest's edge" {
  var grounds = Grounds.new(1), loose = List<TrinketId>()
  for _ in 0..2000 {
    at = grounds.somewhere_near(land.size / 2, 140)
    loose.push(lose(edit grounds, :red, at))
  }

  for _ in 0..300 {
    (at, reach) = (grounds.somewhere_near(land.size / 2, 140), grounds.between(0.3, 9))
    in_reach = loose.filter(id => (grounds.pieces[id].at - at).length_squared() <= reach * reach)
    expect grounds.loose_near(at, reach).sorted() == in_reach.sorted()
  }
}
