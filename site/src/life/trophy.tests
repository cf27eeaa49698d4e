import ../rules/trinkets { Color }
import ./score { Placed }

// These trinkets' colors are their names.
const blue_button = Int(Color.blue)
const red_petal = Int(Color.red) + 8
const white_button = Int(Color.white)

// Each trinket is given with its slot.
fn win_day(edit courtship: Courtship, male: MaleId, layout: [(TrinketId, Int)]) {
  courtship.record(0, male, 900, layout.map(((trinket, slot)) => Placed { trinket, slot }))
  courtship.turn_to(courtship.day + 1)
}

fn trophy_from(layout: [(TrinketId, Int)]) -> TrinketId? {
  var courtship = Courtship.new(1)
  win_day(edit courtship, 7, layout)
  Trophy.of(courtship)?.trinket
}

test "the trophy is in the place of honor, or else the next one outward, but never the spare" {
  expect trophy_from([(red_petal, 2), (blue_button, 0), (white_button, 31)]) == blue_button
  expect trophy_from([(white_button, 31), (blue_button, 3), (red_petal, 2)]) == red_petal
  expect trophy_from([(white_button, 31), (red_petal, 30)]) == red_petal
  expect trophy_from([(white_button, 31)]) is none
  expect trophy_from([]) is none
}

test "each day's end names the trophy afresh, and an older still life gives none" {
  var courtship = Courtship.new(1)
  expect Trophy.of(courtship) is none
  win_day(edit courtship, 7, [(blue_button, 0)])
  courtship.record(1, 9, 5000, [Placed { trinket: red_petal, slot: 0 }])
  expect Trophy.of(courtship) == Trophy { trinket: blue_button, winner: 7, day: 1 }

  courtship.turn_to(3)
  expect Trophy.of(courtship) == Trophy { trinket: red_petal, winner: 9, day: 2 }
  win_day(edit courtship, 9, [(red_petal, 0)])
  expect Trophy.of(courtship) == Trophy { trinket: red_petal, winner: 9, day: 3 }

  courtship.turn_to(5)
  expect Trophy.of(courtship) is none and courtship.gallery.size == 3
}
