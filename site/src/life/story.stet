// A trinket's history, put into words and onto the map.
import shading { Vec2 }
import ../rules/ledger { Deed }
import ../rules/places { Place }
import ../rules/trinkets { TrinketId, color_of, kind_of }
import ./grounds { Grounds, spot_of }
import ./names { name_of_male }

// There's a chapter for each deed. `stop` is where that deed led, or none if it led to the tin.
pub data Chapter { key number: Int, words: Text, ago: Text, stop: Vec2?, is_theft: Bool }

// Only the trophy has any `fame`.
pub data Story {
  trinket: TrinketId,
  title: Text,
  whereabouts: Text,
  fame: Text? = none,
  chapters: List<Chapter>,
}

// `at` is where the trinket is now.
pub fn Story.of(trinket: TrinketId, at: Vec2, grounds: Grounds) -> Story {
  spec deeds = grounds.society.ledger.entries[trinket].history

  // No owner is left out. The path calls where each one parted with it, and ends where it is now.
  claim result.chapters.size == deeds.size
  claim every k, chapter in result.chapters {
    if deeds[k].to == :people {
      chapter.stop is none
    } else {
      chapter.stop is some(stop)
        and identical(stop, if k + 1 < deeds.size { spot_of(deeds[k + 1].occasion) } else { at })
    }
  }

  history = grounds.society.ledger.entries[trinket].history
  chapters = List.filled_by(history.size, k => {
    deed = history[k]

    // A deed says where the trinket changed hands, so the next one says where this owner kept it.
    stop = history.get(k + 1).map(next => spot_of(next.occasion)) else at
    Chapter {
      number: k + 1,
      words: describe(deed),
      ago: ago(grounds.now.to_int_clamped() - deed.occasion.second),
      stop: if deed.to == :people { none } else { stop },
      is_theft: deed.is_theft(),
    }
  })

  Story {
    trinket,
    title: "{color_of(trinket).label} {kind_of(trinket).noun}",
    whereabouts: whereabouts(grounds.place_of(trinket)),
    fame: fame(trinket, grounds),
    chapters,
  }
}

pub fn Story.stops(self) -> List<Vec2> { @chapters.filter_map(chapter => chapter.stop) }

fn describe(deed: Deed) -> Text {
  by_viewer = deed.occasion.is_viewers_doing
  match (deed.from, deed.to) {
    (:people, _) => if by_viewer { "Scattered by you" } else { "Lost by a passer-by" }
    (_, :people) => if by_viewer { "Swept up by you" } else { "Tidied away by a passer-by" }
    (:male(owner), :male(thief)) => "Stolen by {name_of_male(thief)} from {name_of_male(owner)}"
    (:nobody, :male(finder)) => "Found by {name_of_male(finder)}"
    (:male(owner), :nobody) => "Thrown out by {name_of_male(owner)}"
    (:nobody, :nobody) => panic("a deed has to change the owner")
  }
}

fn whereabouts(place: Place) -> Text {
  match place {
    :tin(_) => "Back in your tin"
    :ground(_) => "Lying unclaimed"
    :beak(male) => "In {name_of_male(male)}'s beak"
    :court(male) => "In {name_of_male(male)}'s court"
  }
}

fn fame(trinket: TrinketId, grounds: Grounds) -> Text? {
  trophy = try grounds.trophy
  if trophy.trinket != trinket { return none }
  "The trophy: {name_of_male(trophy.winner)}'s centerpiece on Day {trophy.day}."
}

fn ago(seconds: Int) -> Text {
  if seconds < 60 { "{seconds} s ago" } else { "{seconds / 60} min ago" }
}

// The trinket that's out in the forest, and has been stolen most often.
pub fn most_stolen(grounds: Grounds) -> TrinketId {
  var best: TrinketId = 0, most = -1
  for id, entry in grounds.society.ledger.entries {
    thefts = entry.history.count(deed => deed.is_theft())
    if thefts > most and entry.place is not :tin(_) { (best, most) = (id, thefts) }
  }

  best
}
