// What a male may do in one turn, going by where the males' bodies are. Only claims use these. They
// give their own distances, so that a slip in the code's can't change them too.
import shading { Vec2, vec2 }
import ../rules/places { MaleId }
import ../rules/society { Society, are_others_unmoved }
import ../rules/taste { is_fair_sight, is_taken_in }
import ../rules/trinkets { TrinketId, color_of }
import ./errands { Errand }
import ./grounds { Grounds, is_at, is_fair_notice, is_recorded, newly_known }
import ./land
import ./male { Male }

// ## Guarding and seeing

pub spec fn is_inside_ring(at: Vec2, court: MaleId) -> Bool {
  (at - land.courts[court]).length() <= 4
}

pub spec fn is_beside(at: Vec2, court: MaleId) -> Bool { (at - land.courts[court]).length() <= 4.2 }

// Whether a male took in a fair sight of all that's in a court.
pub spec fn has_looked_into(before: Society, male: MaleId, court: MaleId, after: Society) -> Bool {
  sight = before.ledger.contents(:court(court)).keys().map(color_of)
  (was, now) = (before.minds[male].taste, after.minds[male].taste)
  is_fair_sight(was, sight, now) and is_taken_in(was, sight, now)
}

// Whether a male who's `at` a point took in a fair sight of loose trinkets that lie near him.
pub spec fn has_looked_around(before: Grounds, male: MaleId, at: Vec2, after: Grounds) -> Bool {
  is_fair_notice(before, male, after)
    and every id in newly_known(before, male, after) { before.lies_near(id, at, 7) }
}

// Whether he saw something if there was anything to see, unless what caught his eye may have been
// something that he had only just counted.
pub spec fn has_kept_his_eyes_open(
  before: Grounds,
  male: MaleId,
  at: Vec2,
  after: Grounds,
) -> Bool {
  in_sight = before.loose_near(at, 7)
  in_sight.is_empty()
    or not newly_known(before, male, after).is_empty()
    or any id in in_sight { before.knows(male, id) }
}

// Whether a male who's `at` a point has learned nothing about any court that he isn't beside.
pub spec fn has_looked_only_nearby(
  before: Society,
  male: MaleId,
  at: Vec2,
  after: Society,
) -> Bool {
  every court: MaleId {
    is_beside(at, court)
      or after.minds[male].sightings.get(court) == before.minds[male].sightings.get(court)
  }
}

// ## Handling and stealing

// Whether a trinket has kept its owner, or else this male has just taken it up from under his beak
// or let it go, and its deed says when and where.
pub spec fn is_kept_or_handled(
  before: Grounds,
  id: TrinketId,
  male: MaleId,
  beak: Vec2,
  after: Grounds,
) -> Bool {
  (was, entry) = (before.society.ledger.entries[id], after.society.ledger.entries[id])
  lay = before.pieces[id].at
  if not is_recorded(was, lay, entry, before.now) { return false }
  if entry.place == was.place { return true }
  match was.place {
    :tin(_) => false
    :ground(_) | :court(_) => entry.place == :beak(male) and (lay - beak).length() < 0.3
    :beak(holder) => holder == male and match entry.place {
      :ground(_) => entry.history.last() is some(deed) and is_at(deed.occasion, beak)
      else => entry.place == :court(male)
    }
  }
}

// Whether a male who's `at` a point has moved no trinket but by his beak, on one side or the other.
spec fn has_used_only_his_beak(before: Grounds, male: MaleId, at: Vec2, after: Grounds) -> Bool {
  every id: TrinketId {
    is_kept_or_handled(before, id, male, at + vec2(1, 0), after)
      or is_kept_or_handled(before, id, male, at + vec2(-1, 0), after)
  }
}

// Whether he has seen what he's making for, if he's out to steal.
pub spec fn has_seen_his_loot(male: Male, society: Society) -> Bool {
  if male.errand is :snatch(loot, court) { society.has_seen(male.id, loot, court) } else { true }
}

// Whether he has taken from his neighbors' courts only what he had seen there, and only if they
// were marked as unguarded.
pub spec fn has_stolen_only_fairly(before: Society, male: MaleId, after: Society) -> Bool {
  every id: TrinketId {
    if before.ledger.place_of(id) is :court(court)
        and court != male
        and after.ledger.place_of(id) != :court(court) {
      before.has_seen(male, id, court) and not before.is_guarded[court]
    }
  }
}

// `at` is where his body has got to.
pub spec fn is_fair_turn(before: Grounds, male: MaleId, at: Vec2, after: Grounds) -> Bool {
  after.society.is_guarded[male] == is_inside_ring(at, male)
    and (every other: MaleId {
      other == male or after.society.is_guarded[other] == before.society.is_guarded[other]
    })
    and are_others_unmoved(before.society, male, after.society)
    and has_looked_only_nearby(before.society, male, at, after.society)
    and has_used_only_his_beak(before, male, at, after)
    and has_stolen_only_fairly(before.society, male, after.society)
}

// ## The trophy

// Whether a trinket is the trophy, and this male is the winner or one of his neighbors.
pub spec fn is_trophy_to(male: MaleId, id: TrinketId, grounds: Grounds) -> Bool {
  grounds.trophy is some(trophy)
    and trophy.trinket == id
    and (trophy.winner == male or land.neighbors[trophy.winner].has(male))
}

// Whether a `raid` is on a court where he has seen the trophy, if he's a rival who hasn't got it
// and remembers it in any court.
pub spec fn heads_for_the_trophy(male: MaleId, raid: Errand, grounds: Grounds) -> Bool {
  every id: TrinketId {
    every known: MaleId {
      if is_trophy_to(male, id, grounds)
          and grounds.society.ledger.owner_of(id) != :male(male)
          and grounds.society.has_seen(male, id, known) {
        raid is :spy(court, _) and grounds.society.has_seen(male, id, court)
      }
    }
  }
}

// Whether he's a rival who's on his way to look into the court where he last saw the trophy.
pub spec fn is_after_the_trophy(male: Male, grounds: Grounds) -> Bool {
  male.errand is :spy(court, _) and any id: TrinketId {
    is_trophy_to(male.id, id, grounds)
      and grounds.society.ledger.owner_of(id) != :male(male.id)
      and grounds.society.last_seen_in(male.id, id) == court
  }
}

// Whether his `next` errand is to take the trophy, if he's a rival who's beside a neighbor's court
// where it lies unguarded. It doesn't matter what it's worth, or what he owns.
pub spec fn makes_for_the_trophy(
  male: MaleId,
  at: Vec2,
  court: MaleId,
  next: Errand?,
  grounds: Grounds,
) -> Bool {
  every id: TrinketId {
    if is_trophy_to(male, id, grounds)
        and grounds.place_of(id) == :court(court)
        and court != male
        and is_beside(at, court)
        and not grounds.society.is_guarded[court] {
      next == Errand.snatch(id, court)
    }
  }
}

// Whether he has set about throwing a trinket out.
spec fn is_discarding(male: Male, id: TrinketId, grounds: Grounds) -> Bool {
  male.errand == :weed(id)
    or (male.errand is :throw_out(_) and grounds.place_of(id) == :beak(male.id))
}

// Whether a rival has neither let the trophy fall nor set about throwing it out, unless he already
// had, as he may have before it was the trophy.
pub spec fn has_kept_the_trophy(was: Male, before: Grounds, now: Male, after: Grounds) -> Bool {
  every id: TrinketId {
    if is_trophy_to(was.id, id, before) and not is_discarding(was, id, before) {
      not is_discarding(now, id, after)
        and (before.society.ledger.owner_of(id) != :male(was.id)
          or after.society.ledger.owner_of(id) == :male(was.id))
    }
  }
}
