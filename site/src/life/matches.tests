// The witness's book of the dances. He scores each court by hand as a female leaves it, works out
// each day for himself, and keeps his own copy of every still life.
import random
import ../rules/places { MaleId, male_count }
import ../rules/trinkets { Color, TrinketId, color_of }
import ./courtship { FemaleId, judge_by_hand }
import ./female { taste_of }
import ./forest { Forest, blue }
import ./land
import ./score { score_by_hand }
import ./watching { Part, Watched, Whim, step_lengths }

// `places` has what lay in each slot.
data Sketch { day: Int, visit: (FemaleId, MaleId, Int), votes: Int, places: List<TrinketId?> }

// `courts` goes with `visits`. `owed` has whom each female has still to fly to.
type Matches {
  day: Int,
  visits: List<(FemaleId, MaleId, Int)> = [],
  courts: List<List<TrinketId?>> = [],
  owed: List<MaleId?> = List.filled(60, none),
  times_chosen: List<Int> = List.filled(male_count, 0),
  sketches: List<Sketch> = [],
  celebrations: Int = 0,
}

// The forest has to be new, since he takes nobody's word for anything.
fn Matches.of(forest: Forest) -> Matches { Matches { day: day_of(forest) } }

fn day_of(forest: Forest) -> Int { (forest.grounds.now / 150.0).floor().to_int_clamped() + 1 }

fn Matches.see(edit self, part: Part, forest: Forest) {
  :females(before, were_dancing) = part else return
  if day_of(forest) > @day { @end_day(forest) }
  for k, was in before {
    now = forest.females[k]
    if now.mood == was.mood { continue }
    match now.mood {
      :arriving => expect @owed[k] is none and land.neighbors[was.court].has(now.court)
      :seeking => expect @owed[k].take() == now.court and was.mood != :arriving
      :celebrating => {
        expect (now.body.at - land.bower(was.court)).length() < 0.31
        @celebrations += 1
      }
      :watching | :delighted => expect now.court == was.court
    }

    if was.mood != :watching { continue }
    places = places_in(was.court, forest)
    score = score_by_hand(places.map(place => place.map(color_of)), taste_of(was))
    expect now.verdict?.score.total() == score

    // A female who comes before her in the step may have set him dancing.
    is_called = forest.females[..k].any(other => {
      other.court == was.court and other.mood == :watching and before[other.id].mood == :watching
    })

    if were_dancing[was.court] or (is_called and forest.males[was.court].errand is :dance) {
      @visits.push((k, was.court, score))
      @courts.push(places)
    }
  }

  expect forest.courtship.dances.map(dance => (dance.female, dance.male, dance.score)) == @visits
}

fn places_in(court: MaleId, forest: Forest) -> List<TrinketId?> {
  var places = List.filled<TrinketId?>(32, none)
  for id, piece in forest.grounds.pieces {
    if forest.grounds.place_of(id) == :court(court) { places[piece.slot] = id }
  }

  places
}

fn Matches.end_day(edit self, forest: Forest) {
  (chosen, best) = judge_by_hand(@visits)
  @owed = chosen.map(visit => visit.map(k => @visits[k].1))
  for male in @owed.filter_map(male => male) { @times_chosen[male] += 1 }
  expect forest.courtship.choices == @owed and forest.courtship.times_chosen == @times_chosen
  expect forest.courtship.winner == best.map(k => @visits[k].1)
  if best is some(k) {
    votes = @owed.count(male => male == @visits[k].1)
    @sketches.insert(0, Sketch { day: @day, visit: @visits[k], votes, places: @courts[k] })
  }

  (@day, @visits, @courts) = (@day + 1, [], [])
}

// Each still life is as he sketched it, however long ago that was.
fn Matches.check_gallery(self, forest: Forest) {
  shown = forest.courtship.gallery.map(still => {
    best = still.best
    var places = List.filled<TrinketId?>(32, none)
    for placed in best.layout {
      expect replace(edit places[placed.slot], placed.trinket) is none
    }

    Sketch {
      day: still.day,
      visit: (best.female, best.male, best.score),
      votes: still.votes,
      places,
    }
  })

  expect shown == @sketches[..min(@sketches.size, 12)]
  expect forest.courtship.days_won
    == List.filled_by(male_count, male => @sketches.count(sketch => sketch.visit.1 == male))
}

test "for thirteen days, floods and all, each score, choice and still life is what a witness saw" {
  set_time_limit(5m)
  var watched = Watched.of(Forest.new(1)), rng = random.new(1)
  var matches = Matches.of(watched.forest)
  while watched.forest.grounds.now < 13.5 * 150.0 {
    whim = if rng.chance(0.2) { Whim.flood(blue) } else { Whim.sweep(Color.all[rng.below(8)]) }
    watched.indulge(whim)
    for _ in 0..100 {
      seconds = step_lengths[rng.below(step_lengths.size)]
      watched.step(seconds, (part, forest) => matches.see(part, forest))
    }

    matches.check_gallery(watched.forest)
  }

  courtship = watched.forest.courtship
  expect watched.matches_its_twin()
  expect courtship.gallery.map(still => still.day) == List.filled_by(12, k => 13 - k)
  expect matches.celebrations == courtship.times_chosen.sum() and matches.celebrations > 700
}
