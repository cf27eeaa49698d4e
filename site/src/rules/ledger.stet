// Where every trinket is, and everyone who has ever owned it.
import ./places { Owner, Place, place_count }
import ./trinkets { TrinketId, color_of, supply }

// When and where a trinket left its owner. `x` and `y` are hundredths of the forest's units.
pub data Occasion { second: Int, x: Int, y: Int, is_viewers_doing: Bool = false }

// A change of owner.
pub data Deed { from: Owner, to: Owner, occasion: Occasion }

pub fn Deed.is_theft(self) -> Bool { @from is :male(_) and @to is :male(_) }

pub data Entry { place: Place, history: List<Deed> }

// Every trinket starts in the tin. Each deed takes it from whoever the one before gave it
// to, and the last leaves it with whoever has it now.
pub spec fn is_unbroken(entry: Entry) -> Bool {
  deeds = entry.history
  if deeds.is_empty() { return entry.place.owner() == :people }
  deeds[0].from == :people
    and (every k in 1..deeds.size { deeds[k].from == deeds[k - 1].to })
    and deeds[deeds.size - 1].to == entry.place.owner()
}

// `entries` says where each trinket is, and `piles` says what's in each place.
pub type Ledger { pub readonly entries: List<Entry>, piles: List<Set<TrinketId>> }
  where entries.size == supply and piles.size == place_count
  // Each trinket is in the one place that its entry gives, and in no other.
  claim every place: Place {
    every id: TrinketId {
      @piles[place.index()].has(id) == (@entries[id].place == place)
    }
  }
  claim every id: TrinketId { is_unbroken(@entries[id]) }

pub fn Ledger.new() -> Ledger {
  claim every id: TrinketId { result.place_of(id) == :tin(color_of(id)) }

  entries = List.filled_by(supply, id => Entry { place: :tin(color_of(id)), history: [] })
  var piles = List.filled(place_count, Set<TrinketId>())
  for id in 0..supply {
    invariant every place: Place {
      every other: TrinketId {
        piles[place.index()].has(other) == (other < id and entries[other].place == place)
      }
    }

    piles[entries[id].place.index()].add(id)
  }

  Ledger { entries, piles }
}

pub fn Ledger.place_of(self, id: TrinketId) -> Place { @entries[id].place }

pub fn Ledger.owner_of(self, id: TrinketId) -> Owner { @place_of(id).owner() }

pub fn Ledger.count(self, place: Place) -> Size { @piles[place.index()].size }

pub fn Ledger.contents(self, place: Place) -> read Set<TrinketId> {
  claim every id: TrinketId { result.has(id) == (@place_of(id) == place) }

  @piles[place.index()]
}

pub fn Ledger.transfer(edit self, id: TrinketId, to: Place, occasion: Occasion) {
  spec before = old @entries[id]
  spec deed = Deed { from: before.place.owner(), to: to.owner(), occasion }

  claim @place_of(id) == to

  // History is only ever added to, with one deed for each change of owner.
  claim if deed.from == deed.to { @entries[id].history == before.history }
  claim if deed.from != deed.to { @entries[id].history == before.history + [deed] }
  claim every other: TrinketId { other == id or @entries[other] == (old @entries)[other] }

  from = @place_of(id)
  _ = @piles[from.index()].swap_remove(id)
  @piles[to.index()].add(id)
  @entries[id].place = to
  if from.owner() != to.owner() {
    @entries[id].history.push(Deed { from: from.owner(), to: to.owner(), occasion })
  }
}
