// All that a rival does differently from any other male: he goes for the trophy, and he keeps it.
// He sees and values things as any male does, and goes stealing no more often.
import ../rules/places { MaleId }
import ../rules/trinkets { TrinketId }
import ./conduct { is_trophy_to }
import ./errands { Errand }
import ./grounds { Grounds }
import ./land
import ./trophy { Trophy }

pub fn is_rival(male: MaleId, trophy: Trophy) -> Bool {
  male == trophy.winner or land.neighbors[trophy.winner].has(male)
}

// To a male who's no rival, the trophy is like any other trinket.
pub fn trophy_for(male: MaleId, grounds: Grounds) -> TrinketId? {
  claim every id: TrinketId { (result == id) == is_trophy_to(male, id, grounds) }

  if grounds.trophy is some(trophy) and is_rival(male, trophy) { trophy.trinket } else { none }
}

// ## He goes for it

// The trophy, and the court where he last saw it. It may have moved since, or been thrown out, but
// a thief goes only by what he has seen.
pub data Quarry { trophy: TrinketId, court: MaleId }

// While he has one, each of his raids is on that court. He has none if he owns the trophy or
// remembers it nowhere, and then he raids as any male does.
pub fn quarry_of(male: MaleId, grounds: Grounds) -> Quarry? {
  trophy = try trophy_for(male, grounds)
  if grounds.society.ledger.owner_of(trophy) == :male(male) { return none }
  Quarry { trophy, court: try grounds.society.last_seen_in(male, trophy) }
}

// What he'd steal from a court that he has just looked into. It's the trophy or nothing, whatever
// its color is worth to him.
pub fn Quarry.loot_in(self, court: MaleId) -> TrinketId? {
  if court == @court { @trophy } else { none }
}

// On such an errand he still glances about, but turns aside for nothing that's loose, even the
// trophy itself. A visitor or the patter of a handful can still call him off.
pub fn leads_to_trophy(male: MaleId, errand: Errand, grounds: Grounds) -> Bool {
  errand is :spy(court, _) and quarry_of(male, grounds)?.court == court
}

// ## He keeps it

// What he'd ever throw out, of all that's in his court. He also weighs a loose find against these
// alone. Against a worthless trophy, he'd fetch a thing, throw it out and fetch it again all day.
pub fn expendable(male: MaleId, grounds: Grounds) -> List<TrinketId> {
  trophy = trophy_for(male, grounds)
  grounds.in_court(male).filter(id => id != trophy)
}
