import ../rules/orders { male_who_puts }
import ./grounds { show, show_all_but }
import ./land

const male = male_who_puts(:yellow, before: :red)

fn court_of(colors: [Color]) -> Grounds {
  var grounds = Grounds.new(1)
  at = land.courts[male]
  for slot, color in colors.first_items(court_capacity - 1) {
    id = grounds.scatter(color, none, at, at, true) else panic("the tin is empty")
    expect grounds.make_in_place(id, :pick_up(male)) and grounds.display(male, at, slot)
  }

  grounds
}

// Follows his plans until he's content, and returns the colors from the middle outward.
fn arranged(edit grounds: Grounds) -> List<Color> {
  var moves = 0
  while Plan.of(grounds, male).misplaced() is some(id) {
    expect grounds.make_in_place(id, :lift(male))
    slot = Plan.of(grounds, male).slot_for(color_of(id)) else panic("it has no slot")
    expect grounds.display(male, land.courts[male], slot)
    moves += 1
    expect moves < 60
  }

  grounds.in_court(male).sorted_by(id => grounds.pieces[id].slot).map(color_of)
}

test "his favorite goes in the middle, and the other colors keep their order" {
  var grounds = court_of([:red, :white, :red, :blue, :white, :white, :blue])
  show_all_but(edit grounds, male, [:blue])
  expect arranged(edit grounds) == [:blue, :blue, :red, :red, :white, :white, :white]
}

test "of two colors that are tied, the first in his order goes in the middle" {
  var grounds = court_of([:red, :red, :red, :yellow, :yellow])
  show_all_but(edit grounds, male, [:red, :yellow])
  expect arranged(edit grounds) == [:yellow, :yellow, :red, :red, :red]

  show(edit grounds, male, [(:yellow, 1)])
  expect arranged(edit grounds) == [:red, :red, :red, :yellow, :yellow]
}

test "any court ends up with each color in one band" (colors: List<Color>) {
  var grounds = court_of(colors)
  order = arranged(edit grounds)
  for k in 1..order.size {
    expect order[k] == order[k - 1] or not order[..k].has(order[k])
  }
}

test "he parts first with the color that he has seen most, from the outside in" {
  var grounds = court_of([:red, :red, :white])
  show(edit grounds, male, [(:red, 1)])
  expect least_loved(grounds, male).map(id => grounds.pieces[id].slot) == 1
}
