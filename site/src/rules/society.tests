import ./places { Owner }
import ./trinkets { Color, color_count }

const noon = Occasion { second: 60, x: 100, y: 200 }

// These trinkets' colors are their names.
const blue = 0
const red = 3
const other_red = 11

const owner = 5
const thief = 6

fn give(edit society: Society, male: MaleId, trinket: TrinketId) -> Bool {
  society.make(trinket, :scatter(0), noon)
    and society.make(trinket, :pick_up(male), noon)
    and society.make(trinket, :display(male), noon)
}

// The owner has left a court with three trinkets in it.
fn with_open_court() -> Society {
  var society = Society.new()
  for trinket in [red, blue, other_red] { expect give(edit society, owner, trinket) }
  society.set_guarded(owner, false)
  society
}

test "a thief takes the rarest thing that he has seen, once the owner has left" {
  var society = with_open_court()
  society.look_into(thief, owner)
  expect society.coveted(thief, owner) == blue

  society.set_guarded(owner, true)
  expect not society.make(blue, :steal(thief), noon)
  society.set_guarded(owner, false)
  expect society.make(blue, :steal(thief), noon)
  expect society.ledger.entries[blue].history.last()?.to == Owner.male(thief)
}

test "he neither wants nor can take what arrived after he looked" {
  var society = with_open_court()
  expect society.coveted(thief, owner) is none
  society.look_into(thief, owner)
  expect give(edit society, owner, 1)
  expect society.coveted(thief, owner) == blue
  expect not society.make(1, :steal(thief), noon)
}

test "of two thieves who want the same thing, the second finds it gone" {
  var society = with_open_court()
  society.look_into(thief, owner)
  society.look_into(7, owner)
  expect society.make(blue, :steal(7), noon)
  expect society.coveted(thief, owner) == blue
  expect not society.make(blue, :steal(thief), noon)

  // Having seen it in one court doesn't tell him that it's in another.
  expect society.make(blue, :display(7), noon)
  society.set_guarded(7, false)
  expect not society.make(blue, :steal(thief), noon)
}

test "a beak holds one trinket, and a court holds 32" {
  var society = Society.new()
  for trinket in 0..32 { expect give(edit society, owner, trinket) }
  expect not give(edit society, owner, 32)
  expect society.ledger.place_of(32) == :beak(owner)
  expect not society.make(0, :lift(owner), noon)
}

test "the viewer can't sweep up what a bird owns, and a neighbor can't lift it" {
  var society = with_open_court()
  expect not society.make(blue, :sweep_up, noon) and not society.make(blue, :lift(thief), noon)
  expect society.make(blue, :lift(owner), noon) and society.make(blue, :drop(owner, 9), noon)
  expect society.make(blue, :sweep_up, noon)
  expect society.ledger.place_of(blue) == :tin(:blue)
}

// Shows a male so many things of each color, in turn.
pub fn show(edit society: Society, male: MaleId, past: [(Color, Int)]) {
  for (color, count) in past { society.glimpse(male, List.filled(count, Int(color))) }
}

// The thief's taste before and after he looks into a court whose owner set these down in order.
fn look_after(past: [(Color, Int)], court: [Color]) -> (Taste, Taste) {
  var society = Society.new()
  show(edit society, thief, past)
  for k, color in court {
    expect give(edit society, owner, k * color_count + Int(color))
  }

  before = society.minds[thief].taste
  society.look_into(thief, owner)
  (before, society.minds[thief].taste)
}

const violet_long_ago: List<(Color, Int)> = [(:violet, 13), (:white, 227)]

test "one violet thing in a yellow court doesn't make violet dearer, wherever it comes" {
  var court = List.filled(30, Color.yellow)
  court.insert(each(0, 15, 30), :violet)
  (before, after) = look_after(violet_long_ago, court)
  expect before.worth(:violet) == 5263 and after.worth(:violet) <= 5263
  expect after.worth(:yellow) < before.worth(:yellow)
}

test "a court with no violet in it lets violet regain its worth" {
  (before, after) = look_after(violet_long_ago, List.filled(31, Color.yellow))
  expect after.worth(:violet) > before.worth(:violet)
  expect after.worth(:yellow) < before.worth(:yellow)
}

test "with a full memory, a court of every color or of none changes no color's worth" {
  (before, after) = look_after(violet_long_ago, if each(true, false) { Color.all } else { [] })
  for color in Color.all { expect after.worth(color) == before.worth(color) }
}

// Shows a male one thing of every color but these, which leaves them tied as his dearest.
pub fn show_all_but(edit society: Society, male: MaleId, unseen: [Color]) {
  society.glimpse(male, Color.all.filter(color => not unseen.has(color)).map(color => Int(color)))
}

test "his favorite is the color that he has seen least, and of several, the first in his order" {
  var society = Society.new()
  for male in 0..male_count {
    order = order_of(male)
    for color in order {
      expect society.favorite(male) == color
      show(edit society, male, [(color, 1)])
    }

    expect society.favorite(male) == order[0]
    show_all_but(edit society, male, [:orange])
    expect society.favorite(male) == :orange
  }
}
