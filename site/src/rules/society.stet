// What males and people may do with trinkets. Other modules can read a Society's ledger, but they
// can move a trinket only by `Society.make`, so its rules hold however the males behave.
import ./ledger { Deed, Ledger, Occasion }
import ./orders { order_of }
import ./places { MaleId, PatchId, Place, male_count }
import ./taste { Taste, is_fair_sight, is_taken_in }
import ./trinkets { Color, TrinketId, color_of }

pub const court_capacity = 32

// `sightings` has what he last saw in each court that he has looked into, with the latest look
// last. It may have gone since.
pub data Mind { taste: Taste, sightings: Map<MaleId, Set<TrinketId>> }

pub type Move =
  | scatter(PatchId)
  | sweep_up
  | pick_up(MaleId)
  | steal(MaleId)
  | display(MaleId)
  | lift(MaleId)
  | drop(MaleId, PatchId)

pub type Society {
  pub readonly ledger: Ledger,
  pub readonly minds: List<Mind>,
  pub readonly is_guarded: List<Bool>,
} where minds.size == male_count and is_guarded.size == male_count
  // Nothing but a sight changes what a male knows or likes.
  claim every method except [glimpse, look_into] { identical(@minds, old @minds) }
  // A beak holds one trinket at most, so nothing that's carried is hidden behind another.
  claim every one: TrinketId {
    every other: TrinketId {
      place = @ledger.place_of(one)
      one == other or place is not :beak(_) or @ledger.place_of(other) != place
    }
  }

pub fn Society.new() -> Society {
  claim every male: MaleId { result.minds[male].sightings.is_empty() }
  claim every id: TrinketId { result.ledger.place_of(id) is :tin(_) }

  Society {
    ledger: Ledger.new(),
    minds: List.filled(male_count, Mind { taste: Taste.new(), sightings: Map() }),
    is_guarded: List.filled(male_count, true),
  }
}

pub fn Society.set_guarded(edit self, court: MaleId, is_guarded: Bool) {
  claim identical(self, Society { ..old self, is_guarded: @is_guarded })
  claim @is_guarded[court] == is_guarded
  claim every other: MaleId {
    other == court or @is_guarded[other] == (old @is_guarded)[other]
  }

  @is_guarded[court] = is_guarded
}

// ## Seeing

pub fn Society.worth(self, male: MaleId, id: TrinketId) -> Int {
  @minds[male].taste.worth(color_of(id))
}

// Whether no color is worth more to a male than this one.
spec fn Society.is_dearest(self, male: MaleId, color: Color) -> Bool {
  every other: Color {
    @minds[male].taste.worth(color) >= @minds[male].taste.worth(other)
  }
}

// The color that's worth most to him, and of several that are tied, the first in his own order.
pub fn Society.favorite(self, male: MaleId) -> Color {
  claim @is_dearest(male, result)
  claim order_of(male).first_where(color => @is_dearest(male, color)) == result

  order_of(male).min_by(color => @minds[male].taste.times_seen(color))
    else panic("there are no colors")
}

// The same tie always gives him the same favorite, whatever he has seen in between.
pub proof fn a_tie_ends_the_same_way(earlier: Society, later: Society, male: MaleId) {
  require every color: Color {
    earlier.is_dearest(male, color) == later.is_dearest(male, color)
  }

  claim earlier.favorite(male) == later.favorite(male)
}

// Whether every male but this one knows and likes just what he did before.
pub spec fn are_others_unmoved(before: Society, male: MaleId, after: Society) -> Bool {
  every other: MaleId {
    other == male or identical(after.minds[other], before.minds[other])
  }
}

// The male sees some trinkets together, which he won't remember except by their colors.
pub fn Society.glimpse(edit self, male: MaleId, sight: [TrinketId]) {
  claim identical(self, Society { ..old self, minds: @minds })
  claim is_fair_sight((old @minds)[male].taste, sight.map(color_of), @minds[male].taste)
  claim is_taken_in((old @minds)[male].taste, sight.map(color_of), @minds[male].taste)
  claim are_others_unmoved(old self, male, self)
  claim every any_male: MaleId {
    @minds[any_male].sightings == (old @minds)[any_male].sightings
  }

  @minds[male].taste.see(sight.map(color_of))
}

// The male sees all that's in a court, which replaces what he remembered of it.
pub fn Society.look_into(edit self, male: MaleId, court: MaleId) {
  spec sight = old @ledger.contents(:court(court)).keys().map(color_of)

  claim identical(self, Society { ..old self, minds: @minds })
  claim every id: TrinketId {
    @has_seen(male, id, court) == (@ledger.place_of(id) == :court(court))
  }

  claim every other: MaleId {
    other == court or @minds[male].sightings.get(other) == (old @minds)[male].sightings.get(other)
  }

  claim @minds[male].sightings.keys().last() == court
  claim is_fair_sight((old @minds)[male].taste, sight, @minds[male].taste)
  claim is_taken_in((old @minds)[male].taste, sight, @minds[male].taste)
  claim are_others_unmoved(old self, male, self)

  on_show = @ledger.contents(:court(court))
  @minds[male].sightings.retain((other, _) => other != court)
  @minds[male].sightings[court] = on_show
  @minds[male].taste.see(on_show.keys().map(color_of))
}

pub fn Society.has_seen(self, male: MaleId, id: TrinketId, court: MaleId) -> Bool {
  @minds[male].sightings.get(court) is some(seen) and seen.has(id)
}

// Of the courts where he remembers a trinket, the one that he looked into last.
pub fn Society.last_seen_in(self, male: MaleId, id: TrinketId) -> MaleId? {
  claim match result {
    some(court) => @has_seen(male, id, court)
    none => every court: MaleId { not @has_seen(male, id, court) }
  }

  @minds[male].sightings.keys().last_where(court => @has_seen(male, id, court))
}

// The trinket that a thief most wants from a court. He goes by his memory, and not by what's there.
pub fn Society.coveted(self, thief: MaleId, court: MaleId) -> TrinketId? {
  claim if result is some(id) { @has_seen(thief, id, court) }
  claim every id: TrinketId {
    if @has_seen(thief, id, court) {
      result is some(best) and @worth(thief, best) >= @worth(thief, id)
    }
  }

  seen = try @minds[thief].sightings.get(court)
  seen.keys().max_by(id => @worth(thief, id))
}

// ## Moving trinkets

fn Society.is_beak_free(self, male: MaleId) -> Bool { @ledger.count(:beak(male)) == 0 }

fn Society.has_room(self, court: MaleId) -> Bool { @ledger.count(:court(court)) < court_capacity }

fn Society.can_steal(self, thief: MaleId, loot: TrinketId, court: MaleId) -> Bool {
  thief != court and not @is_guarded[court] and @has_seen(thief, loot, court)
}

// Where a move would take a trinket, or none if the move isn't allowed.
pub fn Society.destination(self, trinket: TrinketId, move: Move) -> Place? {
  match (@ledger.place_of(trinket), move) {
    (:tin(_), :scatter(patch)) => :ground(patch)
    (:ground(_), :sweep_up) => :tin(color_of(trinket))
    (:ground(_), :pick_up(male)) if @is_beak_free(male) => :beak(male)
    (:court(court), :steal(male)) if @is_beak_free(male) and @can_steal(male, trinket, court) =>
      :beak(male)
    (:court(court), :lift(male)) if court == male and @is_beak_free(male) => :beak(male)
    (:beak(holder), :display(male)) if holder == male and @has_room(male) => :court(male)
    (:beak(holder), :drop(male, patch)) if holder == male => :ground(patch)
    else => none
  }
}

// Whether the males know, like, guard and own just what they did before.
pub spec fn are_males_left_alone(before: Society, after: Society) -> Bool {
  identical(after.minds, before.minds)
    and after.is_guarded == before.is_guarded
    and every id: TrinketId {
      if before.ledger.owner_of(id) is :male(_) or after.ledger.owner_of(id) is :male(_) {
        after.ledger.entries[id] == before.ledger.entries[id]
      }
    }
}

// Makes the move if it's allowed, and returns whether it was.
pub fn Society.make(edit self, trinket: TrinketId, move: Move, occasion: Occasion) -> Bool {
  spec was = old @ledger.place_of(trinket)
  spec past = (old @ledger).entries[trinket].history

  claim if result {
    (old self).destination(trinket, move) == @ledger.place_of(trinket)
  }

  claim if not result {
    (old self).destination(trinket, move) is none and identical(self, old self)
  }

  claim every other: TrinketId {
    other == trinket or @ledger.entries[other] == (old @ledger).entries[other]
  }

  claim identical(@minds, old @minds) and @is_guarded == old @is_guarded

  // An owner loses nothing from his court while he guards it, or to a male who hasn't seen it
  // there.
  claim if was is :court(court) and @ledger.owner_of(trinket) != :male(court) {
    not @is_guarded[court]
      and @ledger.place_of(trinket) is :beak(thief)
      and @has_seen(thief, trinket, court)
  }

  // A theft that meets those conditions does succeed, if the thief's beak is empty.
  claim if was is :court(court) and move is :steal(thief) and thief != court {
    result
      == (not @is_guarded[court]
        and @has_seen(thief, trinket, court)
        and old @ledger.count(:beak(thief)) == 0)
  }

  // No move rewrites a trinket's past.
  claim @ledger.entries[trinket].history.starts_with(past)

  // A change of owner gets one deed, for this occasion, and any other move gets none.
  claim if @ledger.owner_of(trinket) == was.owner() {
    @ledger.entries[trinket].history == past
  } else {
    @ledger.entries[trinket].history
      == past + [Deed { from: was.owner(), to: @ledger.owner_of(trinket), occasion }]
  }

  // People move only what no male owns.
  claim if move is :scatter(_) | :sweep_up { are_males_left_alone(old self, self) }

  // Nothing is snatched from a beak.
  claim if was is :beak(holder) and @ledger.owner_of(trinket) != :male(holder) {
    move is :drop(male, _) and male == holder
  }

  place = @destination(trinket, move) else return false
  @ledger.transfer(trinket, place, occasion)
  true
}
