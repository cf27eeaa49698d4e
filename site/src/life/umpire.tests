// The witness's notes on the squabble. He works out the trophy and the rivals for himself, and
// keeps his own list of each male's looks into a court.
import random
import ../rules/places { MaleId, male_count }
import ../rules/trinkets { TrinketId, color_of }
import ./errands { Errand }
import ./forest { Forest }
import ./land
import ./sowing { Choice }
import ./watching { Part, Watched }

// `looks` has the latest last. `thefts` has how often the trophy was stolen on each day.
type Umpire {
  looks: List<List<(MaleId, List<TrinketId>)>> = List.filled(male_count, []),
  thefts: Map<Int, Int> = Map(),
  raids: Int = 0,
}

// The trophy, if there is one and this male is a rival.
fn prize_for(male: MaleId, forest: Forest) -> TrinketId? {
  still = try forest.courtship.gallery.first_where(one => one.day == forest.courtship.day - 1)
  if (land.courts[male] - land.courts[still.best.male]).length() >= 19 { return none }
  for slot in 0..31 {
    if still.best.layout.first_where(placed => placed.slot == slot) is some(placed) {
      return placed.trinket
    }
  }

  none
}

fn Umpire.court_to_raid(self, male: MaleId, trophy: TrinketId, forest: Forest) -> MaleId? {
  if forest.grounds.society.ledger.owner_of(trophy) == :male(male) { return none }
  @looks[male].last_where(look => look.1.has(trophy))?.0
}

fn Umpire.see(edit self, part: Part, forest: Forest) {
  :turn(outset) = part else return
  if outset.body.is_done() {
    @watch(outset.male.id, outset.male.errand, forest)
  } else {
    @watch_trip(outset.male.id, outset.male.errand, forest)
  }
}

// A male has just had a turn, which was too short to finish this errand.
fn Umpire.watch_trip(self, male: MaleId, errand: Errand, forest: Forest) {
  :spy(court, _) = errand else return
  trophy = prize_for(male, forest) else return
  expect @court_to_raid(male, trophy, forest) != court or forest.males[male].errand == errand
}

// A male has just had a turn, in which he finished the errand `done`.
fn Umpire.watch(edit self, male: MaleId, done: Errand, forest: Forest) {
  (grounds, next) = (forest.grounds, forest.males[male].errand)
  if done is :spy(court, _) {
    @looks[male].retain(look => look.0 != court)
    @looks[male].push((court, grounds.in_court(court)))
  }

  trophy = prize_for(male, forest) else return
  expect next != :weed(trophy)
  if done is :snatch(loot, _) and loot == trophy and grounds.in_beak(male) == trophy {
    @thefts.get_or_insert(forest.courtship.day, 0) += 1
  }

  seen_in = @court_to_raid(male, trophy, forest) else return
  is_out = (forest.males[seen_in].body.at - land.courts[seen_in]).length() > 4
  if done is :spy(court, _) and court == seen_in and is_out {
    expect next == :snatch(trophy, court)
  } else if next is :spy(court, _) {
    expect court == seen_in and land.neighbors[male].has(court)
    @raids += 1
  } else {
    expect next is not :snatch(_, _)
  }
}

test "for twelve days, floods and all, the rivals squabble by the rules, and on nearly every day" {
  set_time_limit(5m)
  var watched = Watched.of(Forest.new(2)), umpire = Umpire {}, rng = random.new(2)
  while watched.forest.courtship.day <= 13 {
    // A flood of its color makes the trophy the least loved thing in any court.
    if watched.forest.grounds.trophy is some(trophy) and rng.chance(0.001) {
      watched.indulge(:flood(Choice { color: color_of(trophy.trinket), kind: none }))
    }

    watched.step(0.25, (part, forest) => umpire.see(part, forest))
  }

  expect watched.matches_its_twin()
  expect umpire.thefts.size >= 10 and umpire.thefts.values().sum() > 24 and umpire.raids > 100
}
