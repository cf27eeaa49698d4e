import random
import shading
import ../rules/places { MaleId, Place }
import ../rules/taste { Taste }
import ../rules/trinkets { Color, Kind, TrinketId, color_of }
import ./designs { slot_position }
import ./female { about_to_leave, watch }
import ./female_profile { FemaleProfile }
import ./grounds { counted_by, furnish, lose }
import ./land
import ./male { Pursuit, act, glance_if_due, is_glance_due }
import ./matches { Matches }
import ./rivalry { trophy_for }
import ./score { Placed }
import ./umpire { Umpire }
import ./witness { Outset, Witness }

// This judges the birds by where their bodies are, and not by what the Society has been told.
test "every theft is from a court that the thief has visited, while its owner is away" {
  var forest = Forest.new(2), thefts = 0
  var has_spied = Set<(MaleId, MaleId)>()
  for _ in 0..600 {
    for id in 0..male_count {
      errand = forest.males[id].errand
      forest.males[id].step(edit forest.grounds, 0.1, has_audience: false)
      at = forest.males[id].body.at
      if errand is :spy(court, _) and (at - land.courts[court]).length() < 4.2 {
        has_spied.add((id, court))
      }

      if errand is :snatch(loot, court) and forest.grounds.in_beak(id) == loot {
        thefts += 1
        expect has_spied.has((id, court))
        expect (at - land.courts[court]).length() < 4.2
        expect (forest.males[court].body.at - land.courts[court]).length() > 4
      }
    }
  }

  expect thefts > 100
}

test "the males give a good share of their time to each pursuit" {
  var forest = Forest.new(3)
  forest.skip(100)
  for pursuit in Pursuit.all {
    share = forest.males.sum(male => male.time_spent[Int(pursuit)]) / F64(male_count * 100)
    expect 0.1 < share < 0.45
  }
}

test "no two trinkets of a court ever share a slot" {
  var forest = Forest.new(4)
  for _ in 0..30 {
    forest.skip(2)
    for court in 0..male_count {
      slots = forest.grounds.in_court(court).map(id => forest.grounds.pieces[id].slot)
      expect Set.of(slots).size == slots.size
    }
  }
}

fn prizing(forest: Forest, color: Color) -> Int {
  forest.males.count(male => forest.grounds.society.favorite(male.id) == color)
}

const blue = Choice { color: :blue, kind: none }

fn loose_blue(forest: Forest, at: Vec2, reach: F32) -> List<Int> {
  forest.grounds.loose_near(at, reach).filter(id => color_of(id) == :blue)
}

test "a handful of the prize color is snapped up in seconds" {
  var forest = Forest.new(each(1..6))
  forest.skip(90)
  forest.scatter(blue, land.courts[130] + 5, 6)
  handful = loose_blue(forest, land.courts[130] + 5, 5)
  forest.skip(15)
  expect handful.count(id => forest.grounds.society.ledger.owner_of(id) is :male(_)) >= 4
}

test "a touch with an empty tin calls no male from his court" {
  var forest = Forest.new(1)
  sowing.throw(edit forest.grounds, blue, shading.vec2(5, 5), 2400)
  forest.scatter(blue, land.courts[130] + 5, 9)
  expect forest.males.all(male => male.errand is :keep_watch(_))
}

test "males come to look just when something has fallen, however little of a kind is left" {
  choice = Choice { color: :red, kind: each(none, Kind.button, Kind.petal, Kind.glass) }
  (left, count) = (each(0, 1, 20), each(2, 9))
  var forest = Forest.new(1)
  surplus = sowing.stock(forest.grounds, choice) - left
  sowing.throw(edit forest.grounds, choice, shading.vec2(5, 5), surplus)

  at = land.courts[130] + 5
  forest.scatter(choice, at, count)
  expect forest.grounds.loose_near(at, 9).size == min(left, count)
  expect forest.males.any(male => male.errand is :scout(_, _)) == (left > 0)
}

test "sweeping up a color stops its flood, and leaves the other colors and the courts alone" {
  var forest = Forest.new(7)
  forest.skip(20)
  forest.flood(blue)
  forest.skip(2)
  expect 700 < loose_blue(forest, land.size / 2, 200).size < 850

  in_courts = forest.males.map(male => forest.grounds.in_court(male.id))
  forest.sweep(:blue)
  expect loose_blue(forest, land.size / 2, 200).is_empty()
  expect forest.grounds.loose_near(land.size / 2, 200).size > 100
  expect forest.males.map(male => forest.grounds.in_court(male.id)) == in_courts
  forest.skip(2)
  expect loose_blue(forest, land.size / 2, 200).size < 10
}

test "a flood ends a fashion within a minute, and it comes back once the flood has gone" {
  var forest = Forest.new(each(5..8))
  forest.skip(90)
  expect prizing(forest, :blue) > 80

  forest.flood(blue)
  forest.skip(60)
  expect prizing(forest, :blue) < 5
  forest.skip(360)
  expect prizing(forest, :blue) > 50
}

// Takes a step a part at a time, so that the witness sees each thing as it happens. The tests that
// use this also check that `step` would have led to the very same forest.
fn step_before(edit witness: Witness, edit forest: Forest, seconds: F32) {
  forest.grounds.pass_time(seconds)
  witness.diary.pass_time(seconds)
  forest.passers_by.step(edit forest.grounds, seconds)
  witness.diary.watch_people(forest.grounds, by_viewer: false)
  forest.step_floods(seconds)
  witness.diary.watch_people(forest.grounds, by_viewer: true)
  for id in 0..male_count {
    outset = Outset.of(forest.males[id], forest.grounds, seconds)
    act(edit forest.males[id], edit forest.grounds, seconds, has_audience: forest.has_audience(id))
    witness.check_act(outset, forest, seconds)

    (will_glance, knew) = (is_glance_due(forest.males[id], seconds), counted_by(forest.grounds, id))
    glance_if_due(edit forest.males[id], edit forest.grounds, seconds)
    if will_glance {
      witness.check_loose_sight(id, forest.males[id].body.at, knew, 5, forest.grounds)
    }

    forest.catch_trespasser(id)
  }

  females = copy forest.females
  forest.step_females(seconds)
  witness.check_females(females, forest)
  forest.fashion.step(forest.grounds.society, forest.grounds.now)
}

// Passes time as `skip` does, and checks the birds' sights. Returns how many had anything in them.
fn watch_sights(edit forest: Forest, seconds: Int) -> Int {
  var witness = Witness.of(forest), unwatched = copy forest
  for _ in 0..seconds * 4 { step_before(edit witness, edit forest, 0.25) }
  witness.check_notes(forest)
  expect witness.looks_with_a_glance > seconds * 2

  unwatched.skip(seconds)
  expect is_same(forest, unwatched)
  witness.sights
}

fn is_same(one: Forest, other: Forest) -> Bool {
  one.grounds.society == other.grounds.society
    and one.grounds.pieces == other.grounds.pieces
    and one.males == other.males
    and one.females == other.females
    and one.fashion == other.fashion
    and one.courtship == other.courtship
}

test "through a flood of the opening forest, fashion moves and no sight makes its colors dearer" {
  set_time_limit(2m)
  var forest = Forest.settled()
  expect watch_sights(edit forest, 60) > 3000
  forest.flood(blue)
  expect watch_sights(edit forest, 60) > 3000
  expect prizing(forest, :blue) < 10
  expect watch_sights(edit forest, 300) > 15_000
  expect prizing(forest, :blue) > 50
}

const step_lengths: List<F32> = [0, 0.008, 0.016, 0.033, 0.1, 0.1, 0.1, 0.25, 0.25, 3]

type Whim = scatter(Choice, shading.Vec2) | flood(Choice) | sweep(Color)

fn indulge(edit forest: Forest, whim: Whim) {
  match whim {
    :scatter(choice, at) => forest.scatter(choice, at, 9)
    :flood(choice) => forest.flood(choice)
    :sweep(color) => forest.sweep(color)
  }
}

// A step lasts from no time at all to several seconds, in which a bird can fly a whole trip.
test "whatever the viewer does, and however long a step is, a witness sees every rule kept" {
  set_time_limit(2m)
  seed = each(1..4)
  var forest = Forest.new(seed), unwatched = Forest.new(seed), rng = random.new(seed)
  var witness = Witness.of(forest)
  for _ in 0..60 {
    choice = Choice { color: Color.all[rng.below(3)], kind: none }
    at = shading.vec2(F32(rng.between(-20, 260)), F32(rng.between(-20, 140)))
    whim = match rng.below(12) {
      0 => Whim.flood(choice)
      1 | 2 => Whim.sweep(choice.color)
      else => Whim.scatter(choice, at)
    }

    indulge(edit forest, whim)
    indulge(edit unwatched, whim)
    witness.diary.watch_people(forest.grounds, by_viewer: true)
    for _ in 0..10 {
      seconds = step_lengths[rng.below(step_lengths.size)]
      step_before(edit witness, edit forest, seconds)
      unwatched.step(seconds)
    }
  }

  witness.check_notes(forest)
  expect is_same(forest, unwatched)
  expect witness.diary.thefts > 200 and witness.sights > 10_000
}

test "snoopers are scolded, and females are won over" {
  var forest = Forest.new(9), scoldings = 0
  for _ in 0..60 {
    forest.skip(1)
    scoldings += forest.males.count(male => male.errand is :scold(_))
  }

  expect scoldings > 50 and forest.males.sum(male => male.admirers) > 20
}

// The points go beyond the forest on every side, and the steps are as uneven as a browser's frames.
test "whatever the viewer does, each trinket lies where the ledger says that it is" {
  var forest = Forest.new(each(1..4)), rng = random.new(7)
  for _ in 0..150 {
    choice = Choice { color: Color.all[rng.below(3)], kind: none }
    at = shading.vec2(F32(rng.between(-60, 300)), F32(rng.between(-60, 180)))
    match rng.below(12) {
      0 => forest.flood(choice)
      1 => forest.sweep(choice.color)
      else => forest.scatter(choice, at, 9)
    }

    for _ in 0..20 { forest.step(F32(rng.below(7)) / 60) }
    expect forest.males.all(male => forest.grounds.society.ledger.count(:beak(male.id)) <= 1)
  }

  for id, piece in forest.grounds.pieces {
    match forest.grounds.place_of(id) {
      :ground(patch) => expect land.patch_at(piece.at) == patch and land.clearance(piece.at) > 0
      :court(court) => expect piece.at == slot_position(court, piece.slot)
      :tin(color) => expect color == color_of(id)
      :beak(male) => expect forest.males[male].errand is :set_down(_, _) | :throw_out(_)
    }
  }
}

test "a visit that ends just before midnight counts for the old day, and one just after for the new" {
  start = each(148.75, 149.0)
  var forest = Forest.new(1, start: start)
  watch(edit forest.females[0], 7)
  for _ in 0..6 {
    forest.grounds.pass_time(0.25)
    forest.step_females(0.25)
  }

  expect forest.courtship.day == 2
  expect (forest.courtship.choices[0], forest.courtship.best_for(0)?.male)
    == (if start < 149.0 { (7, none) } else { (none, 7) })
}

// The first female is put back before each step, so she leaves off at every point of his dance.
test "her visit counts wherever he is in his dance, whichever of two females has the lower number" {
  ((first, second), seconds) = (each((0, 1), (1, 0)), F32(1) / each(10, 60))
  var forest = Forest.new(1), taste = Taste.new()
  forest.grounds = Grounds.new(1)
  colors = List.filled(11, Color.blue) + List.filled(8, Color.red) + [Color.white]
  furnish(edit forest.grounds, 7, colors)
  taste.see([Color.red].list() + List.filled(18, Color.white))
  forest.males[7].dance(edit forest.grounds)
  while forest.grounds.now < 10.0 {
    forest.courtship = Courtship.new(1)
    forest.courtship.record(first, 9, 2285, [])
    forest.females[first] = about_to_leave(first, 7, taste)
    watch(edit forest.females[second], 7)
    forest.step(seconds)

    card = FemaleProfile.of(forest.females[first], forest.courtship)
    expect forest.males[7].errand is :dance
    expect card.verdict?.has_counted == true and card.leader == (7, 3608)
  }
}

// This goes by the frames alone, as the viewer does. With "Hurry", a frame is five steps.
test "if he's dancing on the frames before and after she leaves off, it counts, at any pace" {
  set_time_limit(5m)
  (frame_rate, steps, minutes) = each((10, 1, 15), (10, 5, 30), (24, 5, 5), (60, 1, 3))
  var forest = Forest.settled(), visits = 0
  for _ in 0..minutes * 60 * frame_rate / steps {
    watched = forest.females
      .filter(her => her.mood == :watching and forest.males[her.court].errand is :dance)
      .map(her => (her.id, her.court))
    for _ in 0..steps { forest.step(1 / F32(frame_rate)) }
    for (id, court) in watched {
      if forest.females[id].mood == :watching or forest.males[court].errand is not :dance {
        continue
      }

      verdict = forest.females[id].verdict else panic("she has scored nothing")
      expect verdict.male == court and verdict.has_counted
      visits += 1
    }
  }

  expect visits > minutes * 100
}

test "the forest opens on the second day, with the first's winner and his still life" {
  courtship = Forest.settled().courtship
  [still] = courtship.gallery else panic("there isn't just one still life")
  expect courtship.day == 2 and still.day == 1 and courtship.winner == still.best.male
  expect still.best.layout.size >= 30 and still.votes == courtship.times_chosen.max()
}

test "the forest opens with the first day's centerpiece as the trophy, until the second day ends" {
  var forest = Forest.settled()
  for day in 1..=2 {
    best = copy forest.courtship.gallery[0].best
    honored = best.layout.min_by(placed => placed.slot) else panic("the court is empty")
    while forest.grounds.now < F64(day + 1) * 150.0 {
      expect forest.grounds.trophy == Trophy { trinket: honored.trinket, winner: best.male, day }
      forest.step(0.25)
    }
  }
}

// The first day has just ended, and its centerpiece, a white button, lies loose.
pub fn with_loose_trophy() -> (Forest, TrinketId) {
  var forest = Forest.new(1, start: 149.0)
  id = lose(edit forest.grounds, :white, shading.vec2(2, 2), kind: :button)
  forest.courtship.record(0, 0, 1_000_000, [Placed { trinket: id, slot: 0 }])
  forest.step(1)
  (forest, id)
}

test "after a day that nobody wins, there's no trophy and no male is a rival" {
  var (forest, id) = with_loose_trophy()
  expect trophy_for(0, forest.grounds) == id and trophy_for(5, forest.grounds) is none
  forest.step(300)
  expect forest.courtship.winner is none and forest.grounds.trophy is none
  expect forest.males.all(male => trophy_for(male.id, forest.grounds) is none)
}

// Takes a step as `step` does, with the witness watching the females.
fn step_for(edit matches: Matches, edit forest: Forest, seconds: F32) {
  forest.grounds.pass_time(seconds)
  forest.passers_by.step(edit forest.grounds, seconds)
  forest.step_floods(seconds)
  for id in 0..male_count { forest.take_turn(id, seconds) }
  (females, were_dancing) = (copy forest.females, forest.males.map(male => male.errand is :dance))
  forest.step_females(seconds)
  matches.watch(females, were_dancing, forest)
  forest.fashion.step(forest.grounds.society, forest.grounds.now)
}

test "for thirteen days, floods and all, each score, choice and still life is what a witness saw" {
  set_time_limit(5m)
  var forest = Forest.new(1), unwatched = Forest.new(1), rng = random.new(1)
  var matches = Matches.of(forest)
  while forest.grounds.now < 13.5 * 150.0 {
    whim = if rng.chance(0.2) { Whim.flood(blue) } else { Whim.sweep(Color.all[rng.below(8)]) }
    indulge(edit forest, whim)
    indulge(edit unwatched, whim)
    for _ in 0..100 {
      seconds = step_lengths[rng.below(step_lengths.size)]
      step_for(edit matches, edit forest, seconds)
      unwatched.step(seconds)
    }

    matches.check_gallery(forest)
  }

  expect is_same(forest, unwatched)
  expect forest.courtship.gallery.map(still => still.day) == List.filled_by(12, k => 13 - k)
  expect matches.celebrations == forest.courtship.times_chosen.sum() and matches.celebrations > 700
}

test "for twelve days, floods and all, the rivals squabble by the rules, and on nearly every day" {
  set_time_limit(5m)
  var forest = Forest.new(2), umpire = Umpire.new(), rng = random.new(2)
  while forest.courtship.day <= 13 {
    // A flood of its color makes the trophy the least loved thing in any court.
    if forest.grounds.trophy is some(trophy) and rng.chance(0.001) {
      forest.flood(Choice { color: color_of(trophy.trinket), kind: none })
    }

    forest.grounds.pass_time(0.25)
    forest.passers_by.step(edit forest.grounds, 0.25)
    forest.step_floods(0.25)
    for id in 0..male_count {
      errand = forest.males[id].errand
      var body = copy forest.males[id].body
      body.step(0.25)
      forest.take_turn(id, 0.25)
      if body.is_done() {
        umpire.watch(id, errand, forest)
      } else {
        umpire.watch_trip(id, errand, forest)
      }
    }

    forest.step_females(0.25)
  }

  expect umpire.thefts.size >= 10 and umpire.thefts.values().sum() > 24 and umpire.raids > 100
}
