import ./grounds { give, lose }
import ./sowing { Choice }

fn wait(edit grounds: Grounds, seconds: Int) {
  var people = PassersBy.new()
  for _ in 0..seconds {
    grounds.pass_time(1.0)
    people.step(edit grounds, 1.0)
  }
}

fn ever_lost(grounds: Grounds, color: Color) -> Int {
  var count = 0
  for id, entry in grounds.society.ledger.entries {
    if trinkets.color_of(id) == color and not entry.history.is_empty() { count += 1 }
  }

  count
}

test "over a round of the seasons, people lose every color, but hardly any blue" {
  var grounds = Grounds.new(1)
  wait(edit grounds, 570)
  expect ever_lost(grounds, :blue) > 0
  for color in Color.all {
    expect color == :blue or ever_lost(grounds, color) > ever_lost(grounds, :blue) * 4
  }
}

test "what lies unwanted is tidied away within three minutes, and what's in a court isn't" {
  var grounds = Grounds.new(1)
  loose = lose(edit grounds, :red, land.courts[0])
  kept = give(edit grounds, 0, :red, 0)

  wait(edit grounds, 150)
  expect grounds.society.ledger.entries[loose].history.size == 1
  wait(edit grounds, 31)
  expect grounds.society.ledger.entries[loose].history[1].to == :people
  expect grounds.place_of(kept) == :court(0)
}

test "they leave the last 800 of a color in the tin, and go on losing the others" {
  left = each(800, 1200)
  var grounds = Grounds.new(1)
  red = Choice { color: :red, kind: none }
  sowing.throw(edit grounds, red, land.size / 2, 2400 - left)
  wait(edit grounds, 120)
  expect (sowing.stock(grounds, red) < left) == (left == 1200)
  expect Color.all.count(color => color != :red and ever_lost(grounds, color) > 0) >= 2
}
