// Yesterday's winning centerpiece. rivalry.stet has what the males do about it.
import ../rules/places { MaleId }
import ../rules/trinkets { TrinketId }
import ./courtship { Courtship }
import ./designs { full_court }
import ./score { Placed }

// It was the centerpiece of this `winner`, on the `day` that he won.
pub data Trophy { trinket: TrinketId, winner: MaleId, day: Int }

// Whether a trinket lies nearest the place of honor. Slot 31 is the spare.
spec fn is_centerpiece(trinket: TrinketId, layout: [Placed]) -> Bool {
  any placed in layout {
    placed.trinket == trinket
      and placed.slot < 31
      and every other in layout { placed.slot <= other.slot }
  }
}

// Whether this is the trophy that yesterday's still life gives, or none if it gives none.
pub spec fn is_yesterdays(trophy: Trophy?, courtship: Courtship) -> Bool {
  match trophy {
    some(named) => named.day == courtship.day - 1
      and courtship.winner == named.winner
      and any still in courtship.gallery {
        still.day == named.day
          and still.best.male == named.winner
          and is_centerpiece(named.trinket, still.best.layout)
      }
    none => every still in courtship.gallery {
      still.day != courtship.day - 1 or every placed in still.best.layout { placed.slot == 31 }
    }
  }
}

pub fn Trophy.of(courtship: Courtship) -> Trophy? {
  claim is_yesterdays(result, courtship)

  winner = try courtship.winner
  still = try courtship.gallery.first()
  pattern = still.best.layout.filter(placed => placed.slot != full_court)
  centerpiece = try pattern.min_by(placed => placed.slot)
  Trophy { trinket: centerpiece.trinket, winner, day: still.day }
}
