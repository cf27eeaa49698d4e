// The trinkets as things that lie in the forest. The Society decides whether each may be moved, and
// this keeps track of just where it came to rest.
import random { Rng }
import shading { Vec2, direction, saturate, vec2 }
import ../rules/ledger { Entry, Occasion }
import ../rules/places { MaleId, Place, male_count }
import ../rules/society { Move, Society, are_males_left_alone, are_others_unmoved, court_capacity }
import ../rules/taste { is_fair_sight, is_taken_in }
import ../rules/trinkets { Color, Kind, TrinketId, color_of, kind_of, supply }
import ./designs { Slot, slot_position }
import ./land
import ./trophy { Trophy }

const toss_seconds = 0.6
const trinkets_known = 20
const spying_range: F32 = 4.2

// A trinket rests `at` a point, and was tossed there `from` another when it was last moved. `slot`
// matters only while it's in a court.
pub data Piece { at: Vec2, from: Vec2, moved: F64, slot: Slot = 0 }

// From 0 as it's tossed to 1 once it has landed.
pub fn Piece.progress(self, now: F64) -> F32 { saturate(F32((now - @moved) / toss_seconds)) }

// Whether a piece rests in the place that the ledger gives. One that's in the tin or in a beak
// doesn't rest anywhere.
pub spec fn Piece.rests_in(self, place: Place) -> Bool {
  match place {
    :ground(patch) => land.patch_at(@at) == patch
    :court(court) => identical(@at, slot_position(court, @slot))
    :tin(_) | :beak(_) => true
  }
}

// Whether an occasion has this point, to a hundredth.
pub spec fn is_at(occasion: Occasion, point: Vec2) -> Bool {
  occasion.x == (point.x * 100).to_int_clamped() and occasion.y == (point.y * 100).to_int_clamped()
}

// Whether a trinket has one more deed if it has changed hands, and none if it hasn't. The deed has
// the time, and if the trinket was lying anywhere, the point where it lay.
pub spec fn is_recorded(was: Entry, lay: Vec2, entry: Entry, now: F64) -> Bool {
  if entry.place.owner() == was.place.owner() { return entry.history == was.history }
  entry.history.last() is some(deed)
    and entry.history == was.history + [deed]
    and deed.occasion.second == now.to_int_clamped()
    and (was.place is :tin(_) | :beak(_) or is_at(deed.occasion, lay))
}

// `now` is in seconds since the forest began. `just_noticed` has a list for each male. Only this
// module can change the Society, so no trinket can be moved without its piece.
pub type Grounds {
  pub readonly society: Society,
  pub readonly pieces: List<Piece>,
  just_noticed: List<List<TrinketId>> = List.filled(male_count, []),
  pub readonly now: F64 = 0.0,
  pub readonly trophy: Trophy? = none,
  pub rng: Rng,
} where just_noticed.size == male_count and pieces.size == supply
  claim every id: TrinketId { @pieces[id].rests_in(@society.ledger.place_of(id)) }
  claim every pub method {
    every id: TrinketId {
      was = (old @society).ledger.entries[id]
      is_recorded(was, (old @pieces)[id].at, @society.ledger.entries[id], @now)
    }
  }

pub fn Grounds.new(seed: Int) -> Grounds {
  unused = Piece { at: Vec2.zero(), from: Vec2.zero(), moved: -toss_seconds }
  Grounds { society: Society.new(), pieces: List.filled(supply, unused), rng: random.new(seed) }
}

pub fn Grounds.pass_time(edit self, seconds: F64) { @now += seconds }

pub fn Grounds.set_guarded(edit self, court: MaleId, is_guarded: Bool) {
  @society.set_guarded(court, is_guarded)
}

pub fn Grounds.set_trophy(edit self, trophy: Trophy?) {
  // No taste changes, and nothing moves.
  claim identical(self, Grounds { ..old self, trophy })

  @trophy = trophy
}

pub fn Grounds.between(edit self, low: F32, high: F32) -> F32 {
  low + F32(@rng.float()) * (high - low)
}

// Any point of the disc is as likely as any other.
pub fn Grounds.somewhere_near(edit self, center: Vec2, radius: F32) -> Vec2 {
  center + direction(@between(0, 6.283)) * (@between(0, 1).sqrt() * radius)
}

// ## Finding trinkets

pub fn Grounds.place_of(self, id: TrinketId) -> Place { @society.ledger.place_of(id) }

pub fn Grounds.in_beak(self, male: MaleId) -> TrinketId? {
  @society.ledger.contents(:beak(male)).keys().first()
}

pub fn Grounds.in_court(self, court: MaleId) -> List<TrinketId> {
  @society.ledger.contents(:court(court)).keys()
}

pub spec fn Grounds.lies_near(self, id: TrinketId, at: Vec2, reach: F32) -> Bool {
  (across, down) = (@pieces[id].at.x - at.x, @pieces[id].at.y - at.y)
  @place_of(id) is :ground(_) and across * across + down * down <= reach * reach
}

pub fn Grounds.loose_near(self, at: Vec2, reach: F32) -> List<TrinketId> {
  claim every id in result { @lies_near(id, at, reach) }

  var found = List<TrinketId>()
  for patch in land.patches_near(at, reach) {
    for id in @society.ledger.contents(:ground(patch)) {
      (across, down) = (@pieces[id].at.x - at.x, @pieces[id].at.y - at.y)
      if across * across + down * down <= reach * reach { found.push(id) }
    }
  }

  found
}

// Returns false if he's too far from the court to see into it.
pub fn Grounds.look_into(edit self, male: MaleId, at: Vec2, court: MaleId) -> Bool {
  if not ((at - land.courts[court]).length() <= spying_range) { return false }
  @society.look_into(male, court)
  true
}

// A male knows the last few loose trinkets that he saw. Otherwise he'd count the same ones at every
// glance, and one handful would seem like a flood. The rest of what he notices is one sight.
pub fn Grounds.notice(edit self, male: MaleId, noticed: [TrinketId]) {
  require noticed.size <= trinkets_known
  claim is_fair_notice(old self, male, self)
  claim newly_known(old self, male, self) == noticed.filter(id => not (old self).knows(male, id))

  edit known = @just_noticed[male]
  sight = noticed.filter(id => not known.has(id))
  known.extend(sight)
  if known.size > trinkets_known { known.remove_range(0, known.size - trinkets_known) }
  spec knew = (old @just_noticed)[male]
  spec kept = knew[knew.size + sight.size - known.size..]
  prove kept.filter(id => not knew.has(id)).is_empty()
  prove known.filter(id => not knew.has(id)) == sight
  @society.glimpse(male, sight)
  prove newly_known(old self, male, self) == sight
}

pub spec fn Grounds.knows(self, male: MaleId, id: TrinketId) -> Bool { @just_noticed[male].has(id) }

pub spec fn newly_known(before: Grounds, male: MaleId, after: Grounds) -> [TrinketId] {
  after.just_noticed[male].filter(id => not before.knows(male, id))
}

// Whether a male, and no other, took in a fair sight of the loose trinkets that are new to him.
pub spec fn is_fair_notice(before: Grounds, male: MaleId, after: Grounds) -> Bool {
  sight = newly_known(before, male, after).map(color_of)
  (was, now) = (before.society.minds[male].taste, after.society.minds[male].taste)
  is_fair_sight(was, sight, now)
    and is_taken_in(was, sight, now)
    and are_others_unmoved(before.society, male, after.society)
}

fn Grounds.in_tin(edit self, color: Color, kind: Kind?) -> TrinketId? {
  wanted = kind else Kind.all[@rng.below(Kind.all.size)]
  spares = @society.ledger.contents(:tin(color))
  for id in spares {
    if kind_of(id) == wanted { return id }
  }

  if kind is none and not spares.is_empty() { spares.key_at(0) } else { none }
}

// The first slot of a court that has nothing in it.
pub fn Grounds.free_slot(self, court: MaleId) -> Slot? {
  var is_used = [false; court_capacity]
  for id in @society.ledger.contents(:court(court)) { is_used[@pieces[id].slot] = true }
  try is_used.find(false)
}

// ## Moving them. Each of these returns whether it was allowed.

// The trinket is tossed from one point, which is where it changes hands, and comes to rest at
// another.
fn Grounds.make(
  edit self,
  id: TrinketId,
  move: Move,
  from: Vec2,
  to: Vec2,
  by_viewer: Bool = false,
  slot: Slot? = none,
) -> Bool {
  proved require match move {
    :scatter(patch) | :drop(_, patch) => land.patch_at(to) == patch
    :display(court) => slot is some(chosen) and identical(to, slot_position(court, chosen))
    else => true
  }

  occasion = Occasion {
    second: @now.to_int_clamped(),
    x: (from.x * 100).to_int_clamped(),
    y: (from.y * 100).to_int_clamped(),
    is_viewers_doing: by_viewer,
  }

  if not @society.make(id, move, occasion) { return false }
  @pieces[id] = Piece { at: to, from, moved: @now, slot: slot else @pieces[id].slot }
  true
}

pub fn spot_of(occasion: Occasion) -> Vec2 { vec2(F32(occasion.x), F32(occasion.y)) / 100 }

// The forest is well within these bounds.
pub proof fn a_spot_reads_back(occasion: Occasion, point: Vec2) {
  require is_at(occasion, point), point.x.abs() <= 1000, point.y.abs() <= 1000

  claim (spot_of(occasion).x - point.x).abs() <= 0.011
  claim (spot_of(occasion).y - point.y).abs() <= 0.011
}

// Throws a trinket from the tin, of any kind if none is given. It lands on open ground.
pub fn Grounds.scatter(
  edit self,
  color: Color,
  kind: Kind?,
  from: Vec2,
  near: Vec2,
  by_viewer: Bool,
) -> ignorable TrinketId? {
  claim are_males_left_alone(old @society, @society)

  (id, to) = (try @in_tin(color, kind), land.open_ground(near))
  if @make(id, :scatter(land.patch_at(to)), from, to, by_viewer) { id } else { none }
}

pub fn Grounds.sweep_up(edit self, id: TrinketId, by_viewer: Bool) -> ignorable Bool {
  claim are_males_left_alone(old @society, @society)

  @make_in_place(id, :sweep_up, by_viewer)
}

// For a move that takes a trinket up from where it lies.
pub fn Grounds.make_in_place(
  edit self,
  id: TrinketId,
  move: Move,
  by_viewer: Bool = false,
) -> ignorable Bool {
  proved require move is :sweep_up | :pick_up(_) | :steal(_) | :lift(_)

  at = @pieces[id].at
  @make(id, move, at, at, by_viewer)
}

pub fn Grounds.drop(edit self, male: MaleId, from: Vec2, near: Vec2) -> ignorable Bool {
  // It leaves him at his beak, wherever it lands.
  claim every id: TrinketId {
    if @place_of(id) != old @place_of(id) {
      @society.ledger.entries[id].history.last() is some(deed) and is_at(deed.occasion, from)
    }
  }

  id = @in_beak(male) else return false
  to = land.open_ground(near)
  @make(id, :drop(male, land.patch_at(to)), from, to)
}

// Sets what he's carrying in a slot of his court. Anything that was there is flicked to a free one.
pub fn Grounds.display(edit self, male: MaleId, from: Vec2, slot: Slot) -> ignorable Bool {
  id = @in_beak(male) else return false
  free = @free_slot(male) else return false
  in_the_way = @in_court(male).first_where(other => @pieces[other].slot == slot)
  if not @make(id, :display(male), from, slot_position(male, slot), slot: slot) { return false }
  if in_the_way is some(other) {
    @pieces[other] = Piece {
      at: slot_position(male, free),
      from: @pieces[other].at,
      moved: @now,
      slot: free,
    }
  }

  true
}
