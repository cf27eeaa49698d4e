// What each color is worth to one bird. He remembers the colors of trinkets that he saw lately,
// and the fewer of them were a color, the more he values it.
import ./trinkets { Color, color_count }

pub const memory_span = 240

// `recent` runs from oldest to newest, and `tally` saves counting it.
pub type Taste { recent: List<Color>, tally: List<Size> } where tally.size == color_count
  claim @recent.size <= memory_span
  claim every color: Color { @tally[Int(color)] == @recent.count(seen => seen == color) }

pub fn Taste.new() -> Taste { Taste { recent: [], tally: List.filled(color_count, 0) } }

pub fn Taste.times_seen(self, color: Color) -> Size {
  claim result == @recent.count(seen => seen == color)

  @tally[Int(color)]
}

// The 6 keeps one sighting of a new color from halving its worth.
pub fn Taste.worth(self, color: Color) -> Int { 100_000 / (@times_seen(color) + 6) }

// The worth of a color that he doesn't remember at all.
const highest_worth = Taste.new().worth(:blue)

// A color's worth as a whole percentage of that, which is the height of its bar on a card.
pub fn Taste.bar(self, color: Color) -> Int { @worth(color) * 100 / highest_worth }

// A sight is all that a bird takes in at one moment. No color that's in it gains worth by it, and
// no other color loses any.
pub spec fn is_fair_sight(before: Taste, sight: [Color], after: Taste) -> Bool {
  every color: Color {
    if sight.has(color) {
      after.worth(color) <= before.worth(color)
    } else {
      after.worth(color) >= before.worth(color)
    }
  }
}

// What he remembers of the colors that are in a sight, and of those that aren't.
spec fn Taste.like(self, sight: [Color]) -> [Color] { @recent.filter(seen => sight.has(seen)) }

spec fn Taste.unlike(self, sight: [Color]) -> [Color] {
  @recent.filter(seen => not sight.has(seen))
}

// Whether a sight reached his memory, which being fair doesn't say. He makes room only by
// forgetting colors that aren't in it, oldest first. Once he has none of those left, he takes in no
// more of it.
pub spec fn is_taken_in(before: Taste, sight: [Color], after: Taste) -> Bool {
  room = memory_span - before.like(sight).size
  after.like(sight) == before.like(sight) + sight[..min(sight.size, room)]
    and before.unlike(sight).ends_with(after.unlike(sight))
    and after.recent.size == min(before.recent.size + sight.size, memory_span)
}

pub fn Taste.see(edit self, sight: [Color]) {
  claim is_fair_sight(old self, sight, self)
  claim is_taken_in(old self, sight, self)

  @make_room_for(sight)
  spec cleared = self
  for at, color in sight[..min(sight.size, memory_span - @recent.size)] {
    invariant @like(sight) == cleared.like(sight) + sight[..at]

    @recent.push(color)
    @tally[Int(color)] += 1
  }
}

fn Taste.make_room_for(edit self, sight: [Color]) {
  claim is_fair_sight(old self, sight, self)
  claim @like(sight) == (old self).like(sight)
  claim (old self).unlike(sight).ends_with(@unlike(sight))
  claim @recent.size == max(min(old @recent.size, memory_span - sight.size), @like(sight).size)

  var at = 0
  while at < @recent.size and @recent.size + sight.size > memory_span {
    invariant is_fair_sight(old self, sight, self)
    invariant @like(sight) == (old self).like(sight)
    invariant (old self).unlike(sight).ends_with(@unlike(sight))
    invariant min(old @recent.size, memory_span - sight.size) <= @recent.size <= old @recent.size
    invariant 0 <= at <= @recent.size and @recent[..at].all(seen => sight.has(seen))

    if sight.has(@recent[at]) {
      at += 1
      continue
    }

    spec before = self
    prove @recent[..at].filter(seen => not sight.has(seen)).is_empty()
    forgotten = @recent.remove(at)
    @tally[Int(forgotten)] -= 1
    prove @like(sight) == before.like(sight)
    prove @unlike(sight) == before.unlike(sight)[1..]
  }
}

// This compares any two birds, or one bird at two times, as well as any two colors.
pub proof fn rarer_is_dearer(one: Taste, color: Color, another: Taste, other_color: Color) {
  claim (one.times_seen(color) < another.times_seen(other_color))
    == (one.worth(color) > another.worth(other_color))
}

// Unless the colors of a sight already fill his memory, the first thing in it gets cheaper.
pub proof fn a_sight_leaves_its_mark(before: Taste, sight: [Color], after: Taste) {
  require is_taken_in(before, sight, after)
  require not sight.is_empty() and before.like(sight).size < memory_span

  claim after.worth(sight[0]) < before.worth(sight[0])

  color = sight[0]
  prove after.times_seen(color) == after.like(sight).count(seen => seen == color)
  taken = sight[..min(sight.size, memory_span - before.like(sight).size)]
  prove taken[0] == color and taken.count(seen => seen == color) > 0
  prove after.times_seen(color) > before.times_seen(color)
}
