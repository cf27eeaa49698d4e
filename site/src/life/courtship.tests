import ../rules/trinkets { Color }
import ./grounds { Grounds, furnish, give }
import ./land
import ./score { layout_of }
import ./story { Story }

const a = 7
const b = 8
const c = 9

// Each visit is a female, a male and a score. Its court has one trinket, with the visit's number.
fn spend_day(edit courtship: Courtship, visits: [(FemaleId, MaleId, Int)]) {
  for trinket, (female, male, score) in visits {
    courtship.record(female, male, score, [Placed { trinket, slot: 0 }])
  }

  courtship.turn_to(courtship.day + 1)
}

fn after_day(visits: [(FemaleId, MaleId, Int)]) -> Courtship {
  var courtship = Courtship.new(1)
  spend_day(edit courtship, visits)
  courtship
}

test "she chooses by her best visit, the earlier of two as good, or nobody if there was none" {
  courtship = after_day([(0, a, 900), (0, c, 900), (2, b, 0), (0, a, 500)])
  expect courtship.choices[..3] == [a, none, b]
  expect after_day([(0, c, 900), (0, a, 900)]).choices[0] == c
}

test "each day starts afresh" {
  var courtship = after_day([(0, a, 900), (1, a, 900)])
  expect courtship.best_for(0) is none
  spend_day(edit courtship, [(0, b, 5)])
  expect courtship.choices[..2] == [b, none] and courtship.winner == b
}

test "of two males with as many females, the one who was chosen for the higher score wins" {
  var courtship =
    after_day([(0, a, 900), (1, a, 1200), (2, b, 700), (4, b, 2000), (3, b, 1500), (4, c, 3000)])
  layout: List<Placed> = [Placed { trinket: 4, slot: 0 }]
  best = Dance { number: 4, female: 3, male: b, score: 1500, layout }
  expect courtship.winner == b and courtship.gallery == [StillLife { day: 1, best, votes: 2 }]
  expect courtship.times_chosen[a..=c] == [2, 2, 1] and courtship.days_won[a..=c] == [0, 1, 0]

  spend_day(edit courtship, [])
  expect courtship.winner is none and courtship.gallery.map(still => still.day) == [1]
  expect courtship.times_chosen.sum() == 5 and courtship.days_won.sum() == 1
}

test "any tie in score goes to the earlier visit, whichever birds it's between" {
  expect after_day([(5, b, 700), (1, a, 700)]).winner == b
  expect after_day([(1, a, 700), (5, b, 700)]).winner == a
  expect after_day([(5, a, 700), (1, a, 700)]).gallery[0].best.female == 5
}

test "the gallery has the latest twelve, and a winner keeps a day whose still life has gone" {
  var courtship = after_day([(0, a, 1)])
  for _ in 2..=13 { spend_day(edit courtship, [(0, b, 1)]) }
  expect courtship.gallery.map(still => still.day) == List.filled_by(12, k => 13 - k)
  expect courtship.days_won[a..=b] == [1, 12]
}

test "if a whole day is passed over, the one before it is judged, and yesterday has no winner" {
  var courtship = Courtship.new(1)
  courtship.record(0, a, 1, [])
  courtship.turn_to(3)
  expect courtship.day == 3 and courtship.gallery.map(still => still.day) == [1]
  expect courtship.winner is none and courtship.choices[0] is none
}

test "a still life keeps a button that's stolen and swept up, and its story goes on" {
  var grounds = Grounds.new(1), courtship = Courtship.new(1)
  (at, red) = (land.courts[a], List.filled(30, Color.red))
  furnish(edit grounds, a, red)
  button = give(edit grounds, a, :blue, 0, kind: :button)
  courtship.record(0, a, 900, layout_of(a, grounds))

  grounds.set_guarded(a, false)
  expect grounds.look_into(b, at, a) and grounds.make_in_place(button, :steal(b))
  courtship.turn_to(2)
  still = copy courtship.gallery[0]
  expect still.best.layout.size == 31 and still.best.layout.has(Placed { trinket: button, slot: 0 })
  expect still.still_owned(grounds.society.ledger) == 30
  expect Story.of(button, at, grounds).chapters.last()?.words
    == "Stolen by Ivo Sassafras from Hugo Lillypilly"

  // What he has only lifted is still his.
  expect grounds.make_in_place(grounds.in_court(a)[0], :lift(a))
  expect grounds.drop(b, at, at) and grounds.sweep_up(button, true)
  courtship.turn_to(3)
  expect courtship.gallery == [still] and still.still_owned(grounds.society.ledger) == 30
  expect Story.of(button, at, grounds).whereabouts == "Back in your tin"
}

// This follows README.md's rules for her choice and the day's winner, a sentence at a time. It
// returns the visit that each female chooses by, and the winner's best, as places in `visits`.
pub fn judge_by_hand(visits: [(FemaleId, MaleId, Int)]) -> (List<Int?>, Int?) {
  var chosen = List.filled<Int?>(60, none)
  for k, (female, _, score) in visits {
    if not (chosen[female] is some(held) and visits[held].2 >= score) { chosen[female] = k }
  }

  var suitors = Map<MaleId, List<Int>>()
  for k in chosen.filter_map(k => k).sorted() { suitors.get_or_insert(visits[k].1, []).push(k) }
  most = suitors.values().map(his => his.size).max() else 0
  finalists = suitors.values().filter(his => his.size == most).flat_map(his => his)
  highest = finalists.map(k => visits[k].2).max()
  (chosen, finalists.filter(k => visits[k].2 == highest).min())
}

// There are few birds and few scores, so that ties are common.
test "any day ends as it would by hand" (drawn: List<(u8, u8, u8)>) {
  var visits = List<(FemaleId, MaleId, Int)>()
  for (female, male, score) in drawn { visits.push((female % 6, male % 3, score % 3)) }
  (courtship, (chosen, best)) = (after_day(visits), judge_by_hand(visits))
  expect courtship.choices == chosen.map(visit => visit.map(k => visits[k].1))
  expect courtship.gallery.first()?.best.layout.first()?.trinket == best
  expect courtship.winner == best.map(k => visits[k].1)
}
