// What each color is worth to one bird. He remembers the colors of the last trinkets that he saw,
// and the fewer of them were a color, the more he values it.
import ./trinkets { Color, color_count }

pub const memory_span = 240

// `recent` runs from oldest to newest, and `tally` saves counting it.
pub type Taste { recent: List<Color>, tally: List<Size> } where tally.size == color_count
  claim @recent.size <= memory_span
  claim every color: Color { @tally[Int(color)] == @recent.count(seen => seen == color) }

pub fn Taste.new() -> Taste { Taste { recent: [], tally: List.filled(color_count, 0) } }

pub fn Taste.times_seen(self, color: Color) -> Size {
  claim result == @recent.count(seen => seen == color)

  @tally[Int(color)]
}

// The 6 keeps one sighting of a new color from halving its worth.
pub fn Taste.worth(self, color: Color) -> Int { 100_000 / (@times_seen(color) + 6) }

// A sight is all that a bird takes in at one moment. No color that's in it gains worth by it, and
// no other color loses any.
pub spec fn is_fair_sight(before: Taste, sight: [Color], after: Taste) -> Bool {
  every color: Color {
    if sight.has(color) {
      after.worth(color) <= before.worth(color)
    } else {
      after.worth(color) >= before.worth(color)
    }
  }
}

pub fn Taste.see(edit self, color: Color) {
  spec forgotten = if old @recent.size == memory_span { 1 } else { 0 }

  claim @recent == (old @recent)[forgotten..] + [color]

  // Seeing more of a color never raises its value to him, and never lowers another's.
  claim @worth(color) <= (old self).worth(color)
  claim every other: Color { other == color or @worth(other) >= (old self).worth(other) }

  if @recent.size == memory_span {
    oldest = @recent.remove(0)
    @tally[Int(oldest)] -= 1
  }

  @recent.push(color)
  @tally[Int(color)] += 1
}

// A tie goes to the earlier color, so a bird who has seen nothing likes blue.
pub fn Taste.favorite(self) -> Color {
  claim every color: Color { @worth(result) >= @worth(color) }

  Color.all.min_by(color => @times_seen(color)) else panic("there are no colors")
}

// This compares any two birds, or one bird at two times, as well as any two colors.
pub proof fn rarer_is_dearer(one: Taste, color: Color, another: Taste, other_color: Color) {
  claim (one.times_seen(color) < another.times_seen(other_color))
    == (one.worth(color) > another.worth(other_color))
}
