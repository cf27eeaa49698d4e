// How a male would like his court to look: each color in a band, with his favorite in the middle.
import ../rules/orders { order_of }
import ../rules/places { MaleId }
import ../rules/society { court_capacity }
import ../rules/trinkets { Color, TrinketId, color_count, color_of }
import ./conduct { is_trophy_to }
import ./designs { Slot }
import ./grounds { Grounds }
import ./rivalry

// For each slot, the color that's there, and the one that he wants there.
pub type Plan { actual: List<Color?>, wanted: List<Color?>, shown: List<(Slot, TrinketId)> }

// The plan has room for what he's carrying too. The other bands keep the order that they're in,
// since he'd never finish if they followed every small change in his taste.
pub fn Plan.of(grounds: Grounds, male: MaleId) -> Plan {
  var actual = List.filled<Color?>(court_capacity, none), shown = List<(Slot, TrinketId)>()
  var counts = [0; color_count], slot_sums = [0; color_count]
  for id in grounds.in_court(male) + grounds.society.ledger.contents(:beak(male)).keys() {
    (slot, color) = (grounds.pieces[id].slot, color_of(id))
    counts[Int(color)] += 1
    slot_sums[Int(color)] += slot
    if grounds.place_of(id) is :court(_) {
      actual[slot] = color
      shown.push((slot, id))
    }
  }

  favorite = grounds.society.favorite(male)
  bands = Color.all.sorted_by(color => {
    if color == favorite { -1 } else { slot_sums[Int(color)] * 100 / max(counts[Int(color)], 1) }
  })

  var wanted = bands.flat_map(color => List.filled<Color?>(counts[Int(color)], color))
  while wanted.size < court_capacity { wanted.push(none) }
  Plan { actual, wanted, shown }
}

// The next trinket to move, which is the one that belongs nearest the middle.
pub fn Plan.misplaced(self) -> TrinketId? {
  for slot in 0..court_capacity {
    if @wanted[slot] == @actual[slot] { continue }
    for (other, id) in @shown {
      if @actual[other] == @wanted[slot] and @actual[other] != @wanted[other] { return id }
    }
  }

  none
}

// Where to set down what he's carrying.
pub fn Plan.slot_for(self, color: Color) -> Slot? {
  for slot in 0..court_capacity {
    if @wanted[slot] == color and @actual[slot] != color { return slot }
  }

  none
}

// The trinket that he'd part with first. Of those that are worth the same, it's the farthest out.
pub fn least_loved(grounds: Grounds, male: MaleId) -> TrinketId? {
  claim never uses order_of
  claim if result is some(id) {
    grounds.place_of(id) == :court(male) and not is_trophy_to(male, id, grounds)
  }

  claim every other: TrinketId {
    if grounds.place_of(other) == :court(male) and not is_trophy_to(male, other, grounds) {
      result is some(id) and grounds.society.worth(male, id) <= grounds.society.worth(male, other)
    }
  }

  rivalry.expendable(male, grounds)
    .min_by(id => (grounds.society.worth(male, id), -grounds.pieces[id].slot))
}
