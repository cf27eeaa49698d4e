// What's so of the forest that the page opens on. Any change to the birds changes it, so the page's
// tests take its names and numbers from here, and have none of their own.
import shading { Vec2, direction, vec2 }
import ../life/female { Female }
import ../life/forest { Forest }
import ../life/land
import ../life/names { name_of_female, name_of_male }
import ../page/camera { opening_court }
import ../rules/places { MaleId }
import ../rules/trinkets { TrinketId }

// Day 1's winner, and the visit that he won by. He has since lost some of what she saw.
pub const winner = "Amos Mossbank"
pub const winners_votes = 2
pub const admirer = "Xena Fernside"
pub const winning_score = 6200
pub const trinkets_shown = 31
pub const trinkets_lost = 2

// This is what the owner of the court in the middle of the window is doing.
pub const hosts_errand = "Dancing for a visitor"

pub const blue_in_tin = 2137
pub const blue_glass_in_tin = 719

// The trophy's story has this many pins, and this many after 100 more seconds.
pub const trophys_pins = 4
pub const trophys_pins_later = 6

// The trophy lies in the court behind the winner's. So the crown hides it in the smallest window,
// and from all the way out leaves only the left of its ring to touch.
pub const window_where_crown_hides_trophy = vec2(320, 380)
pub const uncrowned_part_of_ring = vec2(-7, 4)

// A female whose card names four different males.
pub const courted = 31
pub const her_name = "Faye Myrtle"
pub const her_host = "Ned Cedar"
pub const her_leader = "Milo Cedar"
pub const her_leaders_score = 3130
pub const her_choice = "Pip Tamarind"
pub const her_last_male = "Basil Brook"
pub const her_last_sum = "592 + 476 + 162"
pub const her_last_score = 1230

pub fn trophy(forest: Forest) -> TrinketId {
  forest.grounds.trophy?.trinket else panic("there's no trophy")
}

pub fn winners_id(forest: Forest) -> MaleId { forest.courtship.winner else panic("nobody won") }

// She stands in the avenue of the court that the page opens on.
pub fn visiting_female(forest: Forest) -> Female {
  forest.females.first_where(her => her.court == opening_court and her.mood == :watching)
    else panic("the opening court has no visitor")
}

// A point beside a court with nothing on it.
pub fn bare_ground(
  forest: Forest,
  beside: MaleId = opening_court,
  away_from: Vec2? = none,
) -> Vec2 {
  for k in 0..60 {
    at = land.courts[beside] + direction(F32(k)) * 5.6
    if away_from is some(other) and (at - other).length() < 6 { continue }
    if (land.bower(land.nearest_court(at)) - at).length() < 2.5 { continue }
    is_empty = land.clearance(at) > 1.5 and forest.grounds.loose_near(at, 1).is_empty()
    if is_empty and forest.males.all(male => (male.body.at - at).length() > 4) { return at }
  }

  panic("the ground is crowded")
}

test "these are the opening forest's winner and his still life" {
  forest = Forest.settled()
  [still] = forest.courtship.gallery else panic("there isn't just one still life")
  best = still.best
  expect (name_of_male(best.male), still.votes) == (winner, winners_votes)
  expect (name_of_female(best.female), best.score) == (admirer, winning_score)
  expect best.layout.size == trinkets_shown
  expect still.still_owned(forest.grounds.society.ledger) == trinkets_shown - trinkets_lost
}

test "these are the males whom the much-courted female has met" {
  forest = Forest.settled()
  her = forest.females[courted]
  leader = forest.courtship.best_for(courted) else panic("nobody leads")
  verdict = her.verdict else panic("she has scored nothing")
  expect (name_of_female(courted), name_of_male(her.court)) == (her_name, her_host)
  expect (name_of_male(leader.male), leader.score) == (her_leader, her_leaders_score)
  expect forest.courtship.choices[courted].map(name_of_male) == her_choice
  expect (name_of_male(verdict.male), verdict.score.total()) == (her_last_male, her_last_score)
  expect Set.of([her_host, her_leader, her_choice, her_last_male]).size == 4
}

test "left alone for ten minutes, the opening forest has the same days on every visit" {
  var forest = Forest.settled()
  forest.skip(600)
  days = forest.courtship.gallery.reversed()[1..]
  expect days.map(
    still => (still.day, name_of_male(still.best.male), still.votes, still.best.score)
  )
    == [
      (2, "Idris Burrow", 3, 2866),
      (3, "Jasper Sassafras", 3, 4248),
      (4, "Jules Sedge", 3, 5246),
      (5, "Otto Ironbark", 3, 4810),
    ]

  entries = forest.grounds.society.ledger.entries
  expect entries.sum(entry => entry.history.count(deed => deed.is_theft())) == 1899
}
