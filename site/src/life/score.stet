// What a court is worth to a female.
import ../rules/places { BirdId }
import ../rules/taste { Taste }
import ../rules/trinkets { Color, TrinketId, color_count, color_of }
import ./designs { Slot, full_court }
import ./grounds { Grounds }

// A trinket that's on show, and where it lies in its court.
pub data Placed { trinket: TrinketId, slot: Slot }

pub fn layout_of(court: BirdId, grounds: Grounds) -> List<Placed> {
  grounds.in_court(court).map(trinket => Placed { trinket, slot: grounds.pieces[trinket].slot })
}

// What one color earns. `count` leaves out the spare on the rim.
pub data Earning { key color: Color, count: Size, bar: Int, is_together: Bool }

pub fn Earning.points(self) -> Int {
  @count * @bar * if @is_together { 2 } else { 1 }
}

// There's an earning for each color, whether the court has any of it or not.
pub data Score { earnings: List<Earning> }

pub fn Score.total(self) -> Int { @earnings.sum(earning => earning.points()) }

pub fn Score.of(layout: [Placed], taste: Taste) -> Score {
  Score { earnings: Color.all.map(color => Earning.of(color, layout, taste)) }
}

fn Earning.of(color: Color, layout: [Placed], taste: Taste) -> Earning {
  pattern = layout.filter(placed => placed.slot != full_court)
  own = pattern.filter(placed => color_of(placed.trinket) == color)
  is_split = pattern.any(other => {
    color_of(other.trinket) != color
      and own.any(inner => inner.slot < other.slot)
      and own.any(outer => outer.slot > other.slot)
  })

  Earning { color, count: own.size, bar: taste.bar(color), is_together: not is_split }
}
