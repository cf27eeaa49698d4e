// The witness's diary of each time that a trinket changes hands. He keeps his own clock, and
// goes by the birds' bodies and by where things lie. He reads the deeds only to check them.
import shading { Vec2 }
import ../rules/places { MaleId, Owner, Place }
import ../rules/trinkets { TrinketId, supply }
import ./forest { Forest }
import ./grounds { Grounds, spot_of }
import ./land
import ./story { Story }
import ./watching { Outset }

data Handover { from: Owner, to: Owner, second: Int, at: Vec2, by_viewer: Bool }

// `places` and `points` have where he last saw each trinket, and `past` has how many deeds it had
// before he came. `spied` has what was in a court when a male last stood by it and looked.
pub type Diary {
  clock: F64,
  places: List<Place>,
  points: List<Vec2>,
  past: List<Size>,
  handovers: List<List<Handover>> = List.filled(supply, []),
  spied: Map<(MaleId, MaleId), List<TrinketId>>,
  pub readonly thefts: Int = 0,
}

// He takes the males' word for what they saw before he came.
pub fn Diary.of(grounds: Grounds) -> Diary {
  var spied = Map<(MaleId, MaleId), List<TrinketId>>()
  for male, mind in grounds.society.minds {
    for court, seen in mind.sightings { spied[(male, court)] = seen.keys() }
  }

  entries = grounds.society.ledger.entries
  Diary {
    clock: grounds.now,
    places: entries.map(entry => entry.place),
    points: grounds.pieces.map(piece => piece.at),
    past: entries.map(entry => entry.history.size),
    spied,
  }
}

pub fn Diary.pass_time(edit self, seconds: F64) { @clock += seconds }

fn Diary.note(edit self, id: TrinketId, at: Vec2, by_viewer: Bool, grounds: Grounds) {
  (from, to) = (@places[id].owner(), grounds.place_of(id).owner())
  if from != to {
    @handovers[id].push(Handover { from, to, second: @clock.to_int_clamped(), at, by_viewer })
  }

  @places[id] = grounds.place_of(id)
  @points[id] = grounds.pieces[id].at
}

// Notes whatever has been scattered or swept up since he last looked.
pub fn Diary.watch_people(edit self, grounds: Grounds, by_viewer: Bool) {
  for id in 0..supply {
    match (@places[id], grounds.place_of(id)) {
      (:tin(_), :ground(_)) => @note(id, grounds.pieces[id].from, by_viewer, grounds)
      (:ground(_), :tin(_)) => @note(id, copy @points[id], by_viewer, grounds)
      else => expect grounds.place_of(id) == @places[id] and grounds.pieces[id].at == @points[id]
    }
  }
}

// Notes what a male has just done.
pub fn Diary.watch_male(edit self, outset: Outset, forest: Forest) {
  (male, body, grounds) = (outset.male.id, outset.body, forest.grounds)
  if outset.male.errand is :spy(court, _) and body.is_done() {
    @spied[(male, court)] = grounds.in_court(court)
  }

  if grounds.in_beak(male) == outset.held { return }
  if outset.held is some(id) {
    expect (body.at - land.courts[male]).length() < 4
    @note(id, body.reach(), false, grounds)

    // Setting it down may have flicked another aside.
    for other in grounds.in_court(male) { @points[other] = grounds.pieces[other].at }
  }

  if grounds.in_beak(male) is some(id) {
    expect (@points[id] - body.reach()).length() < 0.3
    if @places[id] is :court(court) and court != male {
      expect @spied.get((male, court)) is some(seen) and seen.has(id)
      expect (body.at - land.courts[court]).length() < 4.2
      expect (forest.males[court].body.at - land.courts[court]).length() > 4
      @thefts += 1
    }

    @note(id, copy @points[id], false, grounds)
  }
}

// Each trinket's deeds, and the path in its story, are just what he saw.
pub fn Diary.check_stories(self, grounds: Grounds) {
  for id, handovers in @handovers {
    deeds = grounds.society.ledger.entries[id].history[@past[id]..]
    chapters = Story.of(id, @points[id], grounds).chapters[@past[id]..]
    expect deeds.size == handovers.size
    for k, seen in handovers {
      occasion = deeds[k].occasion
      expect (deeds[k].from, deeds[k].to) == (seen.from, seen.to)
      expect (occasion.second, occasion.is_viewers_doing) == (seen.second, seen.by_viewer)
      expect (spot_of(occasion) - seen.at).length() < 0.02

      kept_at = handovers.get(k + 1).map(next => next.at) else @points[id]
      match chapters[k].stop {
        some(stop) => expect seen.to != :people and (stop - kept_at).length() < 0.02
        none => expect seen.to == :people
      }
    }
  }
}
