// Yesterday's winning centerpiece, and the males who squabble over it.
import ../rules/places { BirdId }
import ../rules/trinkets { TrinketId }
import ./courtship { Courtship }
import ./designs { full_court }
import ./land

// It was the centerpiece of this `winner`, on the `day` that he won.
pub data Trophy { trinket: TrinketId, winner: BirdId, day: Int }

pub fn Trophy.of(courtship: Courtship) -> Trophy? {
  winner = try courtship.winner
  still = try courtship.gallery.first()
  pattern = still.best.layout.filter(placed => placed.slot != full_court)
  centerpiece = try pattern.min_by(placed => placed.slot)
  Trophy { trinket: centerpiece.trinket, winner, day: still.day }
}

pub fn Trophy.has_rival(self, bird: BirdId) -> Bool {
  bird == @winner or land.neighbors[@winner].has(bird)
}
