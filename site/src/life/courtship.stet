// Whom the females choose as each day ends, who wins that day, and the still life that it leaves.
import ../rules/ledger { Ledger }
import ../rules/places { BirdId, bird_count }
import ./score { Placed }

pub const visitor_count = 60
pub const still_lifes_kept = 12

pub type FemaleId = Int where 0 <= it < visitor_count

// A visit that counted. Each day's are numbered from 0, in the order that they ended.
pub data Dance { number: Size, female: FemaleId, male: BirdId, score: Int, layout: List<Placed> }

// The winner's best visit, and how many females chose him.
pub data StillLife { day: Int, best: Dance, votes: Size }

// How many of its trinkets he owns now, in his court or in his beak.
pub fn StillLife.still_owned(self, ledger: Ledger) -> Size {
  @best.layout.count(placed => ledger.owner_of(placed.trinket) == :bird(@best.male))
}

// `dances` are today's, `choices` and `winner` are yesterday's, and `gallery` is newest first.
pub type Courtship {
  pub readonly day: Int,
  pub readonly dances: List<Dance> = [],
  pub readonly choices: List<BirdId?> = List.filled(visitor_count, none),
  pub readonly winner: BirdId? = none,
  pub readonly gallery: List<StillLife> = [],
  pub readonly times_chosen: List<Int> = List.filled(bird_count, 0),
  pub readonly days_won: List<Int> = List.filled(bird_count, 0),
}
  where choices.size == visitor_count
    and times_chosen.size == bird_count
    and days_won.size == bird_count

pub fn Courtship.new(day: Int) -> Courtship { Courtship { day } }

pub fn Courtship.record(
  edit self,
  female: FemaleId,
  male: BirdId,
  score: Int,
  take layout: List<Placed>,
) {
  @dances.push(Dance { number: @dances.size, female, male, score, layout })
}

// The visit that she'd choose by if the day ended now.
pub fn Courtship.best_for(self, female: FemaleId) -> Dance? {
  @dances.filter(dance => dance.female == female).max_by(dance => (dance.score, -dance.number))
}

// Ends each day before this one. A long step may pass over days on which nobody was chosen.
pub fn Courtship.turn_to(edit self, day: Int) {
  while @day < day { @end_day() }
}

fn Courtship.end_day(edit self) {
  bests = List.filled_by(visitor_count, female => @best_for(female))
  choices = bests.map(best => best?.male)
  votes = List.filled_by(bird_count, male => choices.count(choice => choice == male))
  chosen = bests.filter_map(best => best)
  winning: read Dance? = chosen.max_by(dance => (votes[dance.male], dance.score, -dance.number))

  @times_chosen = List.filled_by(bird_count, male => @times_chosen[male] + votes[male])
  if winning is some(best) {
    @days_won[best.male] += 1
    @gallery.insert(0, StillLife { day: @day, best, votes: votes[best.male] })
    @gallery.truncate(still_lifes_kept)
  }

  (@day, @dances, @choices, @winner) = (@day + 1, [], choices, winning?.male)
}
