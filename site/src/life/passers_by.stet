// People who walk through the forest. They lose things, and pick up what has long lain unwanted, so
// the forest goes on changing when the viewer leaves it alone, and recovers from a flood.
import shading { Vec2, noise, vec2 }
import ../rules/society { are_males_left_alone }
import ../rules/trinkets { Color, TrinketId, supply, supply_of_each_color }
import ./grounds { Grounds }
import ./land

const spills_per_second = 4.0
const seconds_until_tidied = 150.0

// They look over the whole supply in this many seconds.
const seconds_per_round = 30.0

// They leave this much of each color in the tin, so that the viewer has some to scatter.
const viewers_share = supply_of_each_color / 3

pub type PassersBy { spills_due: F64 = 0.0, checks_due: F64 = 0.0, next_to_check: TrinketId = 0 }

pub fn PassersBy.new() -> PassersBy { PassersBy {} }

pub fn PassersBy.step(edit self, edit grounds: Grounds, seconds: F64) {
  claim are_males_left_alone((old grounds).society, grounds.society)

  @spills_due += seconds * spills_per_second
  while @spills_due >= 1.0 {
    @spills_due -= 1.0
    spill(edit grounds)
  }

  @checks_due += seconds / seconds_per_round * F64(supply)
  while @checks_due >= 1.0 {
    @checks_due -= 1.0
    tidy_away_if_forgotten(edit grounds, @next_to_check)
    @next_to_check = (@next_to_check + 1) % supply
  }
}

fn spill(edit grounds: Grounds) {
  claim are_males_left_alone((old grounds).society, grounds.society)

  at = vec2(grounds.between(0, land.size.x), grounds.between(0, land.size.y))
  odds = Color.all.map(color => commonness(color, at, grounds.now))
  color = Color.all[grounds.rng.weighted(odds) else panic("no color is ever lost")]
  if grounds.society.ledger.count(:tin(color)) <= viewers_share { return }
  for _ in 0..grounds.rng.between(1, 6) {
    near = grounds.somewhere_near(at, 2)
    grounds.scatter(color, none, near - vec2(0, 1.5), near, by_viewer: false)
  }
}

// Each color has its season, and the parts of the forest where it's common. Blue has neither.
fn commonness(color: Color, at: Vec2, now: F64) -> F64 {
  if color == :blue { return 0.004 }
  drift = vec2(F32(Int(color)) * 31.7, F32(now / 400.0))
  season = 1.0 + (now / 90.0 + F64(Int(color)) * 2.7).sin()
  (F64(noise(at / 55 + drift).powi(4)) + 0.01) * season * season * 0.7
}

fn tidy_away_if_forgotten(edit grounds: Grounds, id: TrinketId) {
  is_forgotten = grounds.now - grounds.pieces[id].moved > seconds_until_tidied
  if is_forgotten and grounds.place_of(id) is :ground(_) { grounds.sweep_up(id, by_viewer: false) }
}
