// Finds what the viewer has touched, going by where things are drawn.
import shading { Vec2, vec2 }
import ../art/birds { Bird }
import ../art/rosette { Rosette }
import ../art/treasures { Treasure, drawn }
import ../life/courtship { FemaleId }
import ../life/forest { Forest }
import ../life/land
import ../rules/places { MaleId }
import ../rules/trinkets { TrinketId }

// A touch can miss by this many CSS pixels, up to so many of the forest's units.
const slack: F32 = 7
const max_slack: F32 = 0.4

pub type Subject = trinket(TrinketId) | male(MaleId) | female(FemaleId)

// It's whatever is drawn at that very point, or else what's near. Touching a male's court or his
// bower is as good as touching him, and so is the ring round the trophy for it. `scale` is the
// camera's.
pub fn subject_at(at: Vec2, forest: Forest, scale: F32) -> Subject? {
  if forest.grounds.trophy is some(trophy)
      and Rosette.of(forest, 1 / scale) is some(mark)
      and mark.encloses(at) {
    return :trinket(trophy.trinket)
  }

  carried = forest.males.filter_map(male => forest.grounds.in_beak(male.id))
  if topmost(carried, at, forest) is some(id) { return :trinket(id) }
  birds = flock(forest)
  if birds.last_where(one => one.bird.covers(at)) is some(one) { return one.subject }
  lying = lying_near(at, forest)
  if topmost(lying, at, forest) is some(id) { return :trinket(id) }

  // From far away the slack is limited, or there would be no bare ground left to touch.
  reach = treasures.radius + min(slack / scale, max_slack)
  nearest = (carried + lying).min_by(id => (position_of(id, forest) - at).length())
  if nearest is some(id) and (position_of(id, forest) - at).length() <= reach {
    return :trinket(id)
  }

  if birds.min_by(one => (one.middle - at).length()) is some(one)
      and (one.middle - at).length() < 0.9 {
    return one.subject
  }

  court = land.nearest_court(at)
  is_on_bower = (land.bower(court) - vec2(0, 1) - at).length() < 1.4
  if is_on_bower or land.clearance(at) < 0 { :male(court) } else { none }
}

// Where a trinket is drawn, or where it last lay if it's in the tin.
pub fn position_of(id: TrinketId, forest: Forest) -> Vec2 {
  drawn(id, forest)?.at else forest.grounds.pieces[id].at
}

fn bird_of(id: MaleId, forest: Forest) -> Bird {
  Bird.of(forest.males[id].body, id, forest.grounds.now)
}

// `trinkets` are in the order that they're drawn.
fn topmost(trinkets: [TrinketId], at: Vec2, forest: Forest) -> TrinketId? {
  trinkets.last_where(id => drawn(id, forest) is some(treasure) and treasure.covers(at))
}

data Figure { subject: Subject, bird: Bird, middle: Vec2 }

// All the birds, in the order that they're drawn.
fn flock(forest: Forest) -> List<Figure> {
  males = forest.males.map(male => {
    Figure { subject: :male(male.id), bird: bird_of(male.id, forest), middle: male.body.middle() }
  })

  females = forest.females.map(her => {
    bird = Bird.of(her.body, her.id, forest.grounds.now, is_female: true)
    Figure { subject: :female(her.id), bird, middle: her.body.middle() }
  })

  (males + females).sorted_by(one => one.bird.nearness())
}

// Those that rest within a touch's reach, and all that are on the move, wherever they'll land.
fn lying_near(at: Vec2, forest: Forest) -> List<TrinketId> {
  var near = List<TrinketId>()
  for id, piece in forest.grounds.pieces {
    is_near = (piece.at - at).length() <= treasures.radius + max_slack
    if (is_near or piece.progress(forest.grounds.now) < 1)
        and treasures.lying(id, forest.grounds) is not none {
      near.push(id)
    }
  }

  near
}
