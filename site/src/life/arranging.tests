import ../rules/orders { male_who_puts }
import ./grounds { furnish, show, show_all_but }
import ./land

const male = male_who_puts(:yellow, before: :red)

// Follows his plans until he's content, and returns the colors from the middle outward.
fn arranged(edit grounds: Grounds) -> List<Color> {
  var moves = 0
  while Plan.of(grounds, male).misplaced() is some(id) {
    expect grounds.make_in_place(id, :lift(male))
    slot = Plan.of(grounds, male).slot_for(color_of(id)) else panic("it has no slot")
    expect grounds.display(male, land.courts[male], slot)
    moves += 1
    expect moves < 60
  }

  grounds.in_court(male).sorted_by(id => grounds.pieces[id].slot).map(color_of)
}

test "his favorite goes in the middle, and the other colors keep their order" {
  var grounds = Grounds.new(1)
  furnish(edit grounds, male, [:red, :white, :red, :blue, :white, :white, :blue])
  show_all_but(edit grounds, male, [:blue])
  expect arranged(edit grounds) == [:blue, :blue, :red, :red, :white, :white, :white]
}

test "of two colors that are tied, the first in his order goes in the middle" {
  var grounds = Grounds.new(1)
  furnish(edit grounds, male, [:red, :red, :red, :yellow, :yellow])
  show_all_but(edit grounds, male, [:red, :yellow])
  expect arranged(edit grounds) == [:yellow, :yellow, :red, :red, :red]

  show(edit grounds, male, [(:yellow, 1)])
  expect arranged(edit grounds) == [:red, :red, :red, :yellow, :yellow]
}

test "any court ends up with each color in one band" (colors: List<Color>) {
  var grounds = Grounds.new(1)
  furnish(edit grounds, male, colors.first_items(court_capacity - 1))
  order = arranged(edit grounds)
  for k in 1..order.size {
    expect order[k] == order[k - 1] or not order[..k].has(order[k])
  }
}

test "he parts first with the color that he has seen most, from the outside in" {
  var grounds = Grounds.new(1)
  furnish(edit grounds, male, [:red, :red, :white])
  show(edit grounds, male, [(:red, 1)])
  expect least_loved(grounds, male).map(id => grounds.pieces[id].slot) == 1
}
