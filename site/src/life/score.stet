// What a court is worth to a female.
import ../rules/places { MaleId }
import ../rules/taste { Taste }
import ../rules/trinkets { Color, TrinketId, color_count, color_of }
import ./designs { Slot, full_court, slot_position }
import ./grounds { Grounds }

// A trinket that's on show, and where it lies in its court.
pub data Placed { trinket: TrinketId, slot: Slot }

// Whether a layout has all that's in a court and nothing else, each at the spot where it lies.
pub spec fn is_true_likeness(layout: [Placed], court: MaleId, grounds: Grounds) -> Bool {
  layout.size == grounds.society.ledger.count(:court(court))
    and (every id: TrinketId {
      (grounds.place_of(id) == :court(court)) == any placed in layout { placed.trinket == id }
    })
    and every placed in layout {
      placed.slot == grounds.pieces[placed.trinket].slot
        and identical(slot_position(court, placed.slot), grounds.pieces[placed.trinket].at)
    }
}

pub fn layout_of(court: MaleId, grounds: Grounds) -> List<Placed> {
  claim is_true_likeness(result, court, grounds)

  grounds.in_court(court).map(trinket => Placed { trinket, slot: grounds.pieces[trinket].slot })
}

// What one color earns. `count` leaves out the spare on the rim.
pub data Earning { key color: Color, count: Size, bar: Int, is_together: Bool }

pub fn Earning.points(self) -> Int {
  @count * @bar * if @is_together { 2 } else { 1 }
}

// There's an earning for each color, whether the court has any of it or not.
pub data Score { earnings: List<Earning> }

pub fn Score.total(self) -> Int { @earnings.sum(earning => earning.points()) }

// Whether no other color comes between two of this one's trinkets. Slot 31 is the spare.
spec fn lies_together(color: Color, layout: [Placed]) -> Bool {
  every inner in layout {
    every between in layout {
      every outer in layout {
        if inner.slot < between.slot < outer.slot < 31
            and color_of(inner.trinket) == color
            and color_of(outer.trinket) == color {
          color_of(between.trinket) == color
        }
      }
    }
  }
}

spec fn earned_by(color: Color, layout: [Placed], taste: Taste) -> Int {
  count = layout.count(placed => placed.slot < 31 and color_of(placed.trinket) == color)
  if lies_together(color, layout) { count * taste.bar(color) * 2 } else { count * taste.bar(color) }
}

pub fn Score.of(layout: [Placed], taste: Taste) -> Score {
  claim result.total() == Color.all.sum(color => earned_by(color, layout, taste))

  earnings = Color.all.map(color => Earning.of(color, layout, taste))
  prove every k in 0..color_count {
    earnings[k].points() == earned_by(Color.all[k], layout, taste)
  }

  Score { earnings }
}

fn Earning.of(color: Color, layout: [Placed], taste: Taste) -> Earning {
  claim result.is_together == lies_together(color, layout)
  claim result.points() == earned_by(color, layout, taste)

  pattern = layout.filter(placed => placed.slot != full_court)
  own = pattern.filter(placed => color_of(placed.trinket) == color)
  is_split = pattern.any(other => {
    color_of(other.trinket) != color
      and own.any(inner => inner.slot < other.slot)
      and own.any(outer => outer.slot > other.slot)
  })

  prove own.size == layout.count(placed => placed.slot < 31 and color_of(placed.trinket) == color)
  prove is_split != lies_together(color, layout)
  Earning { color, count: own.size, bar: taste.bar(color), is_together: not is_split }
}
