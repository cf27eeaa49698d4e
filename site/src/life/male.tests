import random
import ../rules/orders { male_who_puts }
import ../rules/trinkets { Color }
import ./grounds { furnish, show_all_but }
import ./trophy { Trophy }

// These are the two halves of `Male.step`, so that a test can read his taste between them.

pub fn act(edit male: Male, edit grounds: Grounds, seconds: F32, has_audience: Bool) {
  male.act(edit grounds, seconds, has_audience)
}

pub fn glance_if_due(edit male: Male, edit grounds: Grounds, seconds: F32) {
  male.glance_if_due(edit grounds, seconds)
}

pub fn begin(edit male: Male, errand: Errand, edit grounds: Grounds) {
  male.begin(errand, edit grounds)
}

pub fn is_glance_due(male: Male, seconds: F32) -> Bool { male.until_glance <= seconds }

// How often in 1,000 choices he stays to guard a court of one color, with red and yellow tied.
fn stays_home(id: MaleId, color: Color) -> Int {
  var grounds = Grounds.new(1)
  var male = Male.new(id, edit grounds)
  show_all_but(edit grounds, id, [:red, :yellow])
  furnish(edit grounds, id, List.filled(20, color))
  List.filled_by(1000, _ => male.choose(edit grounds)).count(errand => errand is :keep_watch(_))
}

test "of two colors that are tied, only the first in his order keeps him at home" {
  (first, second) = each((Color.yellow, Color.red), (Color.red, Color.yellow))
  id = male_who_puts(first, before: second)
  expect stays_home(id, first) > stays_home(id, second) * 3
  expect stays_home(id, second) == stays_home(id, :white)
}

test "a rival who knows where the trophy is goes stealing no more often than before" {
  var grounds = Grounds.new(1)
  var male = Male.new(51, edit grounds)
  furnish(edit grounds, 50, [:white])
  expect grounds.look_into(51, land.courts[50], 50)

  var raids = List<Int>()
  for trophy in [none, Trophy { trinket: grounds.in_court(50)[0], winner: 50, day: 1 }] {
    grounds.set_trophy(trophy)
    errands = List.filled_by(500, seed => {
      grounds.rng = random.new(seed)
      male.choose(edit grounds)
    })

    raids.push(errands.count(errand => errand is :spy(_, _)))
    expect errands.any(errand => errand is :spy(court, _) and court != 50) == (trophy is none)
  }

  expect raids[0] == raids[1] and raids[0] > 100
}

test "a handful calls him from his watch if it falls within 18 units of him" {
  (distance, is_heard) = each((17.9, true), (18.1, false))
  var grounds = Grounds.new(1)
  var male = Male.new(130, edit grounds)
  male.hear_patter(male.body.at + vec2(F32(distance), 0), edit grounds)
  expect male.pursuit == if is_heard { :searching } else { :guarding }
  expect (male.errand is :scout(_, _)) == is_heard
}
