// What each color is worth to one bird. He remembers the colors of trinkets that he saw lately,
// and the fewer of them were a color, the more he values it.
import ./trinkets { Color, color_count }

pub const memory_span = 240

// `recent` runs from oldest to newest, and `tally` saves counting it.
pub type Taste { recent: List<Color>, tally: List<Size> } where tally.size == color_count
  claim @recent.size <= memory_span
  claim every color: Color { @tally[Int(color)] == @recent.count(seen => seen == color) }

pub fn Taste.new() -> Taste { Taste { recent: [], tally: List.filled(color_count, 0) } }

pub fn Taste.times_seen(self, color: Color) -> Size {
  claim result == @recent.count(seen => seen == color)

  @tally[Int(color)]
}

// The 6 keeps one sighting of a new color from halving its worth.
pub fn Taste.worth(self, color: Color) -> Int { 100_000 / (@times_seen(color) + 6) }

// A sight is all that a bird takes in at one moment. No color that's in it gains worth by it, and
// no other color loses any.
pub spec fn is_fair_sight(before: Taste, sight: [Color], after: Taste) -> Bool {
  every color: Color {
    if sight.has(color) {
      after.worth(color) <= before.worth(color)
    } else {
      after.worth(color) >= before.worth(color)
    }
  }
}

// What he remembers of the colors that are in a sight, and of those that aren't.
spec fn Taste.like(self, sight: [Color]) -> [Color] { @recent.filter(seen => sight.has(seen)) }

spec fn Taste.unlike(self, sight: [Color]) -> [Color] {
  @recent.filter(seen => not sight.has(seen))
}

// He makes room only by forgetting colors that aren't in the sight, oldest first. Once he has none
// of those left, he takes in no more of it.
pub fn Taste.see(edit self, sight: [Color]) {
  spec room = memory_span - (old self).like(sight).size

  claim is_fair_sight(old self, sight, self)
  claim @like(sight) == (old self).like(sight) + sight[..min(sight.size, room)]
  claim (old self).unlike(sight).ends_with(@unlike(sight))
  claim @recent.size == min(old @recent.size + sight.size, memory_span)

  for at, color in sight {
    invariant is_fair_sight(old self, sight, self)
    invariant @like(sight) == (old self).like(sight) + sight[..at]
    invariant (old self).unlike(sight).ends_with(@unlike(sight))
    invariant @recent.size == min(old @recent.size + at, memory_span)

    if @recent.size == memory_span and not @forget_one_unlike(sight) { return }
    @recent.push(color)
    @tally[Int(color)] += 1
  }
}

// Returns false if all that he remembers is of the sight's colors.
fn Taste.forget_one_unlike(edit self, sight: [Color]) -> Bool {
  claim is_fair_sight(old self, sight, self)
  claim @like(sight) == (old self).like(sight)
  claim @recent.size == old @recent.size - Int(result)
  claim if result { @unlike(sight) == (old self).unlike(sight)[1..] }
  claim if not result { identical(self, old self) and @like(sight) == @recent }

  oldest = @recent.find_where(seen => not sight.has(seen)) else return false
  prove @recent[..oldest].filter(seen => not sight.has(seen)).is_empty()
  forgotten = @recent.remove(oldest)
  @tally[Int(forgotten)] -= 1
  true
}

// A tie goes to the earlier color, so a bird who has seen nothing likes blue.
pub fn Taste.favorite(self) -> Color {
  claim every color: Color { @worth(result) >= @worth(color) }

  Color.all.min_by(color => @times_seen(color)) else panic("there are no colors")
}

// This compares any two birds, or one bird at two times, as well as any two colors.
pub proof fn rarer_is_dearer(one: Taste, color: Color, another: Taste, other_color: Color) {
  claim (one.times_seen(color) < another.times_seen(other_color))
    == (one.worth(color) > another.worth(other_color))
}
