// Whom the females choose as each day ends, who wins that day, and the still life that it leaves.
import ../rules/ledger { Ledger }
import ../rules/places { MaleId, male_count }
import ./score { Placed }

pub const female_count = 60
pub const still_lifes_kept = 12

pub type FemaleId = Int where 0 <= it < female_count

// A visit that counted. Each day's are numbered from 0, in the order that they ended.
pub data Dance { number: Size, female: FemaleId, male: MaleId, score: Int, layout: List<Placed> }

// The winner's best visit, and how many females chose him.
pub data StillLife { day: Int, best: Dance, votes: Size }

// How many of its trinkets he owns now, in his court or in his beak.
pub fn StillLife.still_owned(self, ledger: Ledger) -> Size {
  @best.layout.count(placed => ledger.owner_of(placed.trinket) == :male(@best.male))
}

// `dances` are today's, `choices` and `winner` are yesterday's, and `gallery` is newest first.
pub type Courtship {
  pub readonly day: Int,
  pub readonly dances: List<Dance> = [],
  pub readonly choices: List<MaleId?> = List.filled(female_count, none),
  pub readonly winner: MaleId? = none,
  pub readonly gallery: List<StillLife> = [],
  pub readonly times_chosen: List<Int> = List.filled(male_count, 0),
  pub readonly days_won: List<Int> = List.filled(male_count, 0),
}
  where choices.size == female_count
    and times_chosen.size == male_count
    and days_won.size == male_count
  claim every k, dance in @dances { dance.number == k }
  claim @gallery.size <= 12 and every still in @gallery { still.day < @day }
  claim every k in 1..@gallery.size { @gallery[k].day < @gallery[k - 1].day }
  // There's a winner just when yesterday left a still life, which is his.
  claim match @winner {
    some(male) =>
      @gallery.first() is some(still) and still.day == @day - 1 and still.best.male == male
    none => every still in @gallery { still.day < @day - 1 }
  }
  claim every method { keeps_its_still_lifes(old self, self) }

// Whether each still life of a day that had already ended is just as it was.
pub spec fn keeps_its_still_lifes(before: Courtship, after: Courtship) -> Bool {
  before.day <= after.day
    and every still in after.gallery { still.day >= before.day or before.gallery.has(still) }
}

pub spec fn differs_only_in_dances(before: Courtship, after: Courtship) -> Bool {
  identical(after, Courtship { ..before, dances: after.dances })
}

spec fn Dance.holds_off(self, other: Dance) -> Bool {
  @score > other.score or (@score == other.score and @number <= other.number)
}

// Whether a visit is its female's best of the day.
spec fn Courtship.is_her_best(self, dance: Dance) -> Bool {
  @dances.has(dance)
    and every other in @dances { other.female != dance.female or dance.holds_off(other) }
}

// Whether each female chose the male of her best visit, or nobody if none had counted.
pub spec fn have_chosen_fairly(today: Courtship, choices: [MaleId?]) -> Bool {
  every female: FemaleId {
    match choices[female] {
      some(male) => any dance in today.dances {
        dance.female == female and dance.male == male and today.is_her_best(dance)
      }
      none => every dance in today.dances { dance.female != female }
    }
  }
}

spec fn Courtship.votes_for(self, male: MaleId) -> Int { @choices.count(choice => choice == male) }

// Whether the male whom most chose has won, by the best visit that any such male was chosen for.
pub spec fn is_fairly_won(today: Courtship, next: Courtship) -> Bool {
  if today.dances.is_empty() { return next.winner is none and next.gallery == today.gallery }
  next.gallery.first() is some(still)
    and next.gallery[1..] == today.gallery[..min(today.gallery.size, 11)]
    and next.winner == still.best.male
    and still.day == today.day
    and still.votes == next.votes_for(still.best.male)
    and today.is_her_best(still.best)
    and every other in today.dances {
      if today.is_her_best(other) {
        next.votes_for(other.male) < still.votes
          or (next.votes_for(other.male) == still.votes and still.best.holds_off(other))
      }
    }
}

pub fn Courtship.new(day: Int) -> Courtship { Courtship { day } }

pub fn Courtship.record(
  edit self,
  female: FemaleId,
  male: MaleId,
  score: Int,
  take layout: List<Placed>,
) {
  spec dance = Dance { number: old @dances.size, female, male, score, layout: old layout }

  claim differs_only_in_dances(old self, self) and @dances == old @dances + [dance]

  @dances.push(Dance { number: @dances.size, female, male, score, layout })
}

// The visit that she'd choose by if the day ended now.
pub fn Courtship.best_for(self, female: FemaleId) -> Dance? {
  claim match result {
    some(best) => best.female == female and @is_her_best(best)
    none => every dance in @dances { dance.female != female }
  }

  @dances.filter(dance => dance.female == female).max_by(dance => (dance.score, -dance.number))
}

// Ends each day before this one. A long step may pass over days on which nobody was chosen.
pub fn Courtship.turn_to(edit self, day: Int) {
  claim @day == max(old @day, day)
  claim if day <= old @day { identical(self, old self) } else { @dances.is_empty() }
  claim if day == old @day + 1 {
    have_chosen_fairly(old self, @choices) and is_fairly_won(old self, self)
  }

  while @day < day { @end_day() }
}

fn Courtship.end_day(edit self) {
  claim @day == old @day + 1 and @dances.is_empty()
  claim have_chosen_fairly(old self, @choices)
  claim is_fairly_won(old self, self)
  claim every male: MaleId {
    @times_chosen[male] == (old @times_chosen)[male] + @votes_for(male)
      and @days_won[male] == (old @days_won)[male] + if @winner == male { 1 } else { 0 }
  }

  // No male who danced for a female loses her to one who didn't, or to one whom she scored lower.
  claim every dance in old @dances {
    any chosen in old @dances {
      chosen.female == dance.female
        and @choices[dance.female] == chosen.male
        and chosen.score >= dance.score
    }
  }

  bests = List.filled_by(female_count, female => @best_for(female))
  choices = bests.map(best => best?.male)
  votes = List.filled_by(male_count, male => choices.count(choice => choice == male))
  chosen = bests.filter_map(best => best)
  winning: read Dance? = chosen.max_by(dance => (votes[dance.male], dance.score, -dance.number))
  prove every dance in @dances {
    if @is_her_best(dance) { bests[dance.female] == dance }
  }

  prove every dance in @dances {
    if @is_her_best(dance) { chosen.has(dance) }
  }

  @times_chosen = List.filled_by(male_count, male => @times_chosen[male] + votes[male])
  if winning is some(best) {
    @days_won[best.male] += 1
    @gallery.insert(0, StillLife { day: @day, best, votes: votes[best.male] })
    @gallery.truncate(still_lifes_kept)
  }

  (@day, @dances, @choices, @winner) = (@day + 1, [], choices, winning?.male)
}
