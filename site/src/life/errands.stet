// The small jobs that a male's day is made of. When he has gone to the place and spent a moment
// there, `finish` does the job, and says which one follows from it.
import shading { Vec2 }
import ../rules/orders { order_of }
import ../rules/places { MaleId }
import ../rules/society { Move, are_others_unmoved }
import ../rules/trinkets { TrinketId, color_of }
import ./arranging { Plan, least_loved }
import ./body { Body }
import ./conduct {
  has_kept_his_eyes_open, has_looked_around, has_looked_into, has_looked_only_nearby,
  has_stolen_only_fairly, heads_for_the_trophy, is_beside, is_kept_or_handled, is_trophy_to,
  makes_for_the_trophy,
}
import ./designs { Slot, full_court }
import ./grounds { Grounds }
import ./land
import ./rivalry

// He searches this far from his court, and sees what's loose this far from himself.
const search_range: F32 = 12
const eyesight: F32 = 7

// At most this many loose trinkets catch his eye when he stops to look around, and as he passes.
const most_in_a_look = 20
const most_in_a_glance = 5

// What a trinket has to be worth to him, as a percentage of one that he owns. A small gain isn't
// worth the trip, and only a large one is worth dropping another errand for.
const worth_fetching = 130
const worth_stealing = 130
const worth_turning_aside = 300

// A court where he remembers nothing draws him as much as a trinket of this worth would. That's
// about the worth of a color that he has seen five times, so he does explore.
const lure_of_the_unknown = 9000

// How many more places he tries, if the first that he searches or spies on disappoints him.
pub const further_tries = 2

// How many trinkets he rearranges at most: when he sets out to, and while he's at home anyway.
pub const moves_in_a_bout = 6
const moves_after_bringing_home = 2
const moves_after_throwing_out = 3

// He can take up what lies this near the tip of his beak.
const grasp: F32 = 0.3

// He throws a trinket out toward a spot this far from the middle of his court, just inside its rim.
const throwing_spot: F32 = 2.7

// `tries` is how many more places he'll look in if this one disappoints him, and `moves` is how
// many more trinkets he'll rearrange.
pub type Errand =
  | keep_watch(seconds: F32)
  | scold(toward: Vec2)
  | dance
  | scout(spot: Vec2, tries: Int)
  | fetch(TrinketId)
  | spy(court: MaleId, tries: Int)
  | snatch(TrinketId, court: MaleId)
  | rearrange(TrinketId, moves: Int)
  | set_down(Slot, moves: Int)
  | weed(TrinketId)
  | throw_out(spot: Vec2)

// He won't leave off while he's after something, or has something in his beak or to throw out.
pub fn Errand.can_wait(self) -> Bool {
  self is :keep_watch(_) | :scout(_, _) | :spy(_, _) | :rearrange(_, _)
}

// Returns none if he's free to choose what to do next.
pub fn Errand.finish(self, male: MaleId, body: Body, edit grounds: Grounds) -> Errand? {
  claim are_others_unmoved((old grounds).society, male, grounds.society)
  claim has_stolen_only_fairly((old grounds).society, male, grounds.society)
  claim has_looked_only_nearby((old grounds).society, male, body.at, grounds.society)
  claim every id: TrinketId {
    is_kept_or_handled(old grounds, id, male, body.reach(), grounds)
  }

  claim if result is some(:snatch(id, court)) { grounds.society.has_seen(male, id, court) }

  // He parts with a trinket only by weeding it out and then throwing it, and a rival never sets out
  // to weed the trophy.
  claim if result is some(:weed(id)) { not is_trophy_to(male, id, old grounds) }
  claim if result is some(:throw_out(_)) {
    self is :weed(id) and grounds.place_of(id) == :beak(male)
  }

  claim every id: TrinketId {
    was = (old grounds).place_of(id)
    if was.owner() == :male(male) and grounds.place_of(id).owner() != :male(male) {
      self is :throw_out(_) and was == :beak(male)
    }
  }

  // He has one sight at most.
  claim match self {
    :spy(court, _) if is_beside(body.at, court) =>
      has_looked_into((old grounds).society, male, court, grounds.society)
    :scout(_, _) => has_looked_around(old grounds, male, body.at, grounds)
    :fetch(_) if not identical(grounds.society.minds, (old grounds).society.minds) =>
      has_looked_around(old grounds, male, body.at, grounds)
    else => identical(grounds.society.minds, (old grounds).society.minds)
  }

  match self {
    :keep_watch(_) | :scold(_) | :dance => none
    :scout(_, tries) => look_around(male, body.at, tries, edit grounds)
    :spy(court, tries) => look_into(male, body.at, court, tries, edit grounds)
    :fetch(id) => {
      if not grab(id, :pick_up(male), body, edit grounds) {
        // A grab that fails changes nothing, so his look is of the ground as it was.
        prove identical(grounds, old grounds)
        return look_around(male, body.at, tries: 0, edit grounds)
      }

      carry_home(male, id, moves_after_bringing_home, grounds)
    }
    :snatch(id, _) => {
      if not grab(id, :steal(male), body, edit grounds) { return none }
      carry_home(male, id, moves_after_bringing_home, grounds)
    }
    :rearrange(id, moves) => {
      if not grab(id, :lift(male), body, edit grounds) { return none }
      carry_home(male, id, moves - 1, grounds)
    }
    :set_down(slot, moves) => {
      grounds.display(male, body.reach(), slot)
      next_chore(male, moves, grounds)
    }
    :weed(id) => {
      if not grab(id, :lift(male), body, edit grounds) { return none }
      outward = (body.reach() - land.courts[male]).normalize_or_zero()
      :throw_out(land.courts[male] + outward * throwing_spot)
    }
    :throw_out(spot) => {
      // It lands well past that spot, outside his court.
      beyond = grounds.somewhere_near(spot + (spot - land.courts[male]) * 0.8, 1)
      grounds.drop(male, body.reach(), beyond)
      next_chore(male, moves_after_throwing_out, grounds)
    }
  }
}

// The trinket may have been moved since he set off for it.
fn grab(id: TrinketId, move: Move, body: Body, edit grounds: Grounds) -> Bool {
  proved require move is :pick_up(_) | :steal(_) | :lift(_)

  (grounds.pieces[id].at - body.reach()).length() < grasp and grounds.make_in_place(id, move)
}

// Whether a trinket is worth at least `percent` of the least of these of his `own`.
fn beats(male: MaleId, id: TrinketId, percent: Int, own: [TrinketId], grounds: Grounds) -> Bool {
  worth = grounds.society.worth(male, id) * 100
  own.is_empty() or own.any(other => worth >= grounds.society.worth(male, other) * percent)
}

// ## Searching

// He weighs a find against the one that it would replace.
fn is_wanted(male: MaleId, id: TrinketId, percent: Int, grounds: Grounds) -> Bool {
  beats(male, id, percent, rivalry.expendable(male, grounds), grounds)
}

pub fn search(male: MaleId, tries: Int, edit grounds: Grounds) -> Errand {
  :scout(land.open_ground(grounds.somewhere_near(land.courts[male], search_range)), tries)
}

// He sees up to `most` of the loose trinkets around him, and this returns the one he likes best.
fn best_in_sight(male: MaleId, at: Vec2, most: Int, edit grounds: Grounds) -> TrinketId? {
  in_sight = grounds.loose_near(at, eyesight)
  noticed = grounds.rng.sample(in_sight, min(in_sight.size, most))
  grounds.notice(male, noticed)
  noticed.max_by(id => grounds.society.worth(male, id))
}

fn look_around(male: MaleId, at: Vec2, tries: Int, edit grounds: Grounds) -> Errand? {
  claim has_looked_around(old grounds, male, at, grounds)
  claim has_kept_his_eyes_open(old grounds, male, at, grounds)
  claim never uses order_of

  has_gap = grounds.society.ledger.count(:court(male)) < full_court
  best = best_in_sight(male, at, most_in_a_look, edit grounds)
  if best is some(id) and (has_gap or is_wanted(male, id, worth_fetching, grounds)) {
    return :fetch(id)
  }

  if tries > 0 { search(male, tries - 1, edit grounds) } else { none }
}

// He glances about whatever he's doing. This returns anything that's worth changing his plans for.
pub fn glance(male: MaleId, at: Vec2, edit grounds: Grounds) -> TrinketId? {
  claim has_looked_around(old grounds, male, at, grounds)
  claim has_kept_his_eyes_open(old grounds, male, at, grounds)
  claim never uses order_of

  id = try best_in_sight(male, at, most_in_a_glance, edit grounds)
  if is_wanted(male, id, worth_turning_aside, grounds) { id } else { none }
}

// ## Stealing

// With no trophy to go for, he's drawn to the courts where he remembers something precious, and to
// those he has never seen.
pub fn raid(male: MaleId, tries: Int, edit grounds: Grounds) -> Errand {
  claim heads_for_the_trophy(male, result, grounds)

  if rivalry.quarry_of(male, grounds) is some(quarry) { return :spy(quarry.court, tries) }

  nearby = land.neighbors[male]
  lures = nearby.map(court => {
    coveted = grounds.society.coveted(male, court)
    F64(coveted.map(id => grounds.society.worth(male, id)) else lure_of_the_unknown)
  })

  :spy(nearby[grounds.rng.weighted(lures) else panic("he has no neighbors")], tries)
}

fn look_into(male: MaleId, at: Vec2, court: MaleId, tries: Int, edit grounds: Grounds) -> Errand? {
  claim never uses order_of
  claim makes_for_the_trophy(male, at, court, result, grounds)

  if not grounds.look_into(male, at, court) { return none }
  if not grounds.society.is_guarded[court] and loot_in(male, court, grounds) is some(id) {
    return :snatch(id, court)
  }

  if tries > 0 { raid(male, tries - 1, edit grounds) } else { none }
}

// He weighs loot against all that he owns, even a trophy that it would never replace.
fn loot_in(male: MaleId, court: MaleId, grounds: Grounds) -> TrinketId? {
  if rivalry.quarry_of(male, grounds) is some(quarry) { return quarry.loot_in(court) }

  id = try grounds.society.coveted(male, court)
  if beats(male, id, worth_stealing, grounds.in_court(male), grounds) { id } else { none }
}

// ## Arranging

fn carry_home(male: MaleId, id: TrinketId, moves: Int, grounds: Grounds) -> Errand {
  :set_down(Plan.of(grounds, male).slot_for(color_of(id)) else panic("his court is full"), moves)
}

// Throwing out comes first, so that there's always a slot free for the next thing he brings.
pub fn next_chore(male: MaleId, moves: Int, grounds: Grounds) -> Errand? {
  if grounds.society.ledger.count(:court(male)) > full_court {
    return :weed(try least_loved(grounds, male))
  }

  if moves <= 0 { return none }
  :rearrange(try Plan.of(grounds, male).misplaced(), moves)
}
