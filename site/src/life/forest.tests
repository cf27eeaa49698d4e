import random
import shading
import ../rules/places { MaleId, Place }
import ../rules/taste { Taste }
import ../rules/trinkets { Color, Kind, TrinketId, color_of }
import ./designs { slot_position }
import ./female { about_to_leave, watch }
import ./female_profile { FemaleProfile }
import ./grounds { counted_by, furnish, lose }
import ./land
import ./male { Pursuit, act, glance_if_due }
import ./rivalry { trophy_for }
import ./score { Placed }
import ./watching { Outset, Part }

// This judges the birds by where their bodies are, and not by what the Society has been told.
test "every theft is from a court that the thief has visited, while its owner is away" {
  var forest = Forest.new(2), thefts = 0
  var has_spied = Set<(MaleId, MaleId)>()
  for _ in 0..600 {
    for id in 0..male_count {
      errand = forest.males[id].errand
      forest.males[id].step(edit forest.grounds, 0.1, has_audience: false)
      at = forest.males[id].body.at
      if errand is :spy(court, _) and (at - land.courts[court]).length() < 4.2 {
        has_spied.add((id, court))
      }

      if errand is :snatch(loot, court) and forest.grounds.in_beak(id) == loot {
        thefts += 1
        expect has_spied.has((id, court))
        expect (at - land.courts[court]).length() < 4.2
        expect (forest.males[court].body.at - land.courts[court]).length() > 4
      }
    }
  }

  expect thefts > 100
}

test "the males give a good share of their time to each pursuit" {
  var forest = Forest.new(3)
  forest.skip(100)
  for pursuit in Pursuit.all {
    share = forest.males.sum(male => male.time_spent[Int(pursuit)]) / F64(male_count * 100)
    expect 0.1 < share < 0.45
  }
}

test "no two trinkets of a court ever share a slot" {
  var forest = Forest.new(4)
  for _ in 0..30 {
    forest.skip(2)
    for court in 0..male_count {
      slots = forest.grounds.in_court(court).map(id => forest.grounds.pieces[id].slot)
      expect Set.of(slots).size == slots.size
    }
  }
}

pub fn prizing(forest: Forest, color: Color) -> Int {
  forest.males.count(male => forest.grounds.society.favorite(male.id) == color)
}

pub const blue = Choice { color: :blue, kind: none }

fn loose_blue(forest: Forest, at: Vec2, reach: F32) -> List<Int> {
  forest.grounds.loose_near(at, reach).filter(id => color_of(id) == :blue)
}

test "a handful of the prize color is snapped up in seconds" {
  var forest = Forest.new(each(1..6))
  forest.skip(90)
  forest.scatter(blue, land.courts[130] + 5, 6)
  handful = loose_blue(forest, land.courts[130] + 5, 5)
  forest.skip(15)
  expect handful.count(id => forest.grounds.society.ledger.owner_of(id) is :male(_)) >= 4
}

test "a touch with an empty tin calls no male from his court" {
  var forest = Forest.new(1)
  sowing.throw(edit forest.grounds, blue, shading.vec2(5, 5), 2400)
  forest.scatter(blue, land.courts[130] + 5, 9)
  expect forest.males.all(male => male.errand is :keep_watch(_))
}

test "males come to look just when something has fallen, however little of a kind is left" {
  choice = Choice { color: :red, kind: each(none, Kind.button, Kind.petal, Kind.glass) }
  (left, count) = (each(0, 1, 20), each(2, 9))
  var forest = Forest.new(1)
  surplus = sowing.stock(forest.grounds, choice) - left
  sowing.throw(edit forest.grounds, choice, shading.vec2(5, 5), surplus)

  at = land.courts[130] + 5
  forest.scatter(choice, at, count)
  expect forest.grounds.loose_near(at, 9).size == min(left, count)
  expect forest.males.any(male => male.errand is :scout(_, _)) == (left > 0)
}

test "sweeping up a color stops its flood, and leaves the other colors and the courts alone" {
  var forest = Forest.new(7)
  forest.skip(20)
  forest.flood(blue)
  forest.skip(2)
  expect 700 < loose_blue(forest, land.size / 2, 200).size < 850

  in_courts = forest.males.map(male => forest.grounds.in_court(male.id))
  forest.sweep(:blue)
  expect loose_blue(forest, land.size / 2, 200).is_empty()
  expect forest.grounds.loose_near(land.size / 2, 200).size > 100
  expect forest.males.map(male => forest.grounds.in_court(male.id)) == in_courts
  forest.skip(2)
  expect loose_blue(forest, land.size / 2, 200).size < 10
}

test "a flood ends a fashion within a minute, and it comes back once the flood has gone" {
  var forest = Forest.new(each(5..8))
  forest.skip(90)
  expect prizing(forest, :blue) > 80

  forest.flood(blue)
  forest.skip(60)
  expect prizing(forest, :blue) < 5
  forest.skip(360)
  expect prizing(forest, :blue) > 50
}

test "snoopers are scolded, and females are won over" {
  var forest = Forest.new(9), scoldings = 0
  for _ in 0..60 {
    forest.skip(1)
    scoldings += forest.males.count(male => male.errand is :scold(_))
  }

  expect scoldings > 50 and forest.males.sum(male => male.admirers) > 20
}

// The points go beyond the forest on every side, and the steps are as uneven as a browser's frames.
test "whatever the viewer does, each trinket lies where the ledger says that it is" {
  var forest = Forest.new(each(1..4)), rng = random.new(7)
  for _ in 0..150 {
    choice = Choice { color: Color.all[rng.below(3)], kind: none }
    at = shading.vec2(F32(rng.between(-60, 300)), F32(rng.between(-60, 180)))
    match rng.below(12) {
      0 => forest.flood(choice)
      1 => forest.sweep(choice.color)
      else => forest.scatter(choice, at, 9)
    }

    for _ in 0..20 { forest.step(F32(rng.below(7)) / 60) }
    expect forest.males.all(male => forest.grounds.society.ledger.count(:beak(male.id)) <= 1)
  }

  for id, piece in forest.grounds.pieces {
    match forest.grounds.place_of(id) {
      :ground(patch) => expect land.patch_at(piece.at) == patch and land.clearance(piece.at) > 0
      :court(court) => expect piece.at == slot_position(court, piece.slot)
      :tin(color) => expect color == color_of(id)
      :beak(male) => expect forest.males[male].errand is :set_down(_, _) | :throw_out(_)
    }
  }
}

test "a visit that ends just before midnight counts for the old day, and one just after for the new" {
  start = each(148.75, 149.0)
  var forest = Forest.new(1, start: start)
  watch(edit forest.females[0], 7)
  for _ in 0..6 {
    forest.grounds.pass_time(0.25)
    forest.step_females(0.25)
  }

  expect forest.courtship.day == 2
  expect (forest.courtship.choices[0], forest.courtship.best_for(0)?.male)
    == (if start < 149.0 { (7, none) } else { (none, 7) })
}

// The first female is put back before each step, so she leaves off at every point of his dance.
test "her visit counts wherever he is in his dance, whichever of two females has the lower number" {
  ((first, second), seconds) = (each((0, 1), (1, 0)), F32(1) / each(10, 60))
  var forest = Forest.new(1), taste = Taste.new()
  forest.grounds = Grounds.new(1)
  colors = List.filled(11, Color.blue) + List.filled(8, Color.red) + [Color.white]
  furnish(edit forest.grounds, 7, colors)
  taste.see([Color.red].list() + List.filled(18, Color.white))
  forest.males[7].dance(edit forest.grounds)
  while forest.grounds.now < 10.0 {
    forest.courtship = Courtship.new(1)
    forest.courtship.record(first, 9, 2285, [])
    forest.females[first] = about_to_leave(first, 7, taste)
    watch(edit forest.females[second], 7)
    forest.step(seconds)

    card = FemaleProfile.of(forest.females[first], forest.courtship)
    expect forest.males[7].errand is :dance
    expect card.verdict?.has_counted == true and card.leader == (7, 3608)
  }
}

// This goes by the frames alone, as the viewer does. With "Hurry", a frame is five steps.
test "if he's dancing on the frames before and after she leaves off, it counts, at any pace" {
  set_time_limit(5m)
  (frame_rate, steps, minutes) = each((10, 1, 15), (10, 5, 30), (24, 5, 5), (60, 1, 3))
  var forest = Forest.settled(), visits = 0
  for _ in 0..minutes * 60 * frame_rate / steps {
    watched = forest.females
      .filter(her => her.mood == :watching and forest.males[her.court].errand is :dance)
      .map(her => (her.id, her.court))
    for _ in 0..steps { forest.step(1 / F32(frame_rate)) }
    for (id, court) in watched {
      if forest.females[id].mood == :watching or forest.males[court].errand is not :dance {
        continue
      }

      verdict = forest.females[id].verdict else panic("she has scored nothing")
      expect verdict.male == court and verdict.has_counted
      visits += 1
    }
  }

  expect visits > minutes * 100
}

test "the forest opens on the second day, with the first's winner and his still life" {
  courtship = Forest.settled().courtship
  [still] = courtship.gallery else panic("there isn't just one still life")
  expect courtship.day == 2 and still.day == 1 and courtship.winner == still.best.male
  expect still.best.layout.size >= 30 and still.votes == courtship.times_chosen.max()
}

test "the forest opens with the first day's centerpiece as the trophy, until the second day ends" {
  var forest = Forest.settled()
  for day in 1..=2 {
    best = copy forest.courtship.gallery[0].best
    honored = best.layout.min_by(placed => placed.slot) else panic("the court is empty")
    while forest.grounds.now < F64(day + 1) * 150.0 {
      expect forest.grounds.trophy == Trophy { trinket: honored.trinket, winner: best.male, day }
      forest.step(0.25)
    }
  }
}

// The first day has just ended, and its centerpiece, a white button, lies loose.
pub fn with_loose_trophy() -> (Forest, TrinketId) {
  var forest = Forest.new(1, start: 149.0)
  id = lose(edit forest.grounds, :white, shading.vec2(2, 2), kind: :button)
  forest.courtship.record(0, 0, 1_000_000, [Placed { trinket: id, slot: 0 }])
  forest.step(1)
  (forest, id)
}

test "after a day that nobody wins, there's no trophy and no male is a rival" {
  var (forest, id) = with_loose_trophy()
  expect trophy_for(0, forest.grounds) == id and trophy_for(5, forest.grounds) is none
  forest.step(300)
  expect forest.courtship.winner is none and forest.grounds.trophy is none
  expect forest.males.all(male => trophy_for(male.id, forest.grounds) is none)
}

// This is `Forest.step` again, with a pause after each part for an onlooker to `look`. It's here
// since the parts are private, and watching.tests holds it against the real thing.
pub fn step_in_parts(edit forest: Forest, seconds: F32, look: fn(Part, Forest)) {
  forest.grounds.pass_time(seconds)
  look(:clock(seconds), forest)
  forest.passers_by.step(edit forest.grounds, seconds)
  look(:passers_by, forest)
  forest.step_floods(seconds)
  look(:floods, forest)
  for id in 0..male_count {
    outset = Outset.of(forest.males[id], forest.grounds, seconds)
    act(edit forest.males[id], edit forest.grounds, seconds, has_audience: forest.has_audience(id))
    look(:act(outset), forest)

    knew = counted_by(forest.grounds, id)
    glance_if_due(edit forest.males[id], edit forest.grounds, seconds)
    if outset.will_glance { look(:glance(id, knew), forest) }
    forest.catch_trespasser(id)
    look(:turn(outset), forest)
  }

  (females, were_dancing) = (copy forest.females, forest.males.map(male => male.errand is :dance))
  forest.step_females(seconds)
  look(:females(females, were_dancing), forest)
  forest.fashion.step(forest.grounds.society, forest.grounds.now)
}
