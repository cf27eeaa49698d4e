// Finds what the viewer has touched, going by where things are drawn.
import shading { Vec2, vec2 }
import ../art/birds { Bird }
import ../art/treasures
import ../life/forest { Forest }
import ../life/land
import ../rules/places { BirdId }
import ../rules/trinkets { TrinketId }

// A touch can miss by this many CSS pixels.
const slack: F32 = 7

pub type Subject = trinket(TrinketId) | male(BirdId)

// Touching a male's court or his bower is as good as touching him. `scale` is the camera's.
pub fn subject_at(at: Vec2, forest: Forest, scale: F32) -> Subject? {
  if trinket_at(at, forest, scale) is some(id) { return :trinket(id) }
  touched = forest.males.first_where(male => (male.body.middle() - at).length() < 0.9)
  if touched is some(male) { return :male(male.id) }
  court = land.nearest_court(at)
  is_on_bower = (land.bower(court) - vec2(0, 1) - at).length() < 1.4
  if is_on_bower or land.clearance(at) < 0 { :male(court) } else { none }
}

pub fn position_of(id: TrinketId, forest: Forest) -> Vec2 {
  if forest.grounds.place_of(id) is :beak(bird) {
    return Bird.of(forest.males[bird].body, bird, forest.grounds.now).beak()
  }

  forest.grounds.pieces[id].at
}

fn trinket_at(at: Vec2, forest: Forest, scale: F32) -> TrinketId? {
  // From far away the slack is limited, or there would be no bare ground left to touch.
  reach = treasures.radius + min(slack / scale, 0.4)
  carried = forest.males.filter_map(male => forest.grounds.in_beak(male.id))
  lying = forest.grounds.loose_near(at, reach) + forest.grounds.in_court(land.nearest_court(at))
  nearest = try (carried + lying).min_by(id => (position_of(id, forest) - at).length())
  if (position_of(nearest, forest) - at).length() <= reach { nearest } else { none }
}
