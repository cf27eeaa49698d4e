import shading { direction }

// A point in the forest, or a little beyond its edge.
fn point(seed: Int) -> Vec2 { vec2(random(seed), random(seed + 99_999)) * (size + 10) - 5 }

test "no two courts touch" {
  for one in 0..male_count {
    for other in 0..one {
      expect (courts[one] - courts[other]).length() > court_radius * 2 + 2
    }
  }
}

test "the nearest court is the one that a search of them all finds" {
  for seed in 0..3000 {
    at = point(seed)
    nearest = courts.min_by(court => (court - at).length()) else panic("there are no courts")
    if (nearest - at).length() < 6 { expect courts[nearest_court(at)] == nearest }
  }
}

test "open ground is in the forest and outside every court" {
  for at in courts + List.filled_by(3000, point) {
    ground = open_ground(at)
    expect 0 < ground.x < size.x and 0 < ground.y < size.y
    expect courts.all(court => (court - ground).length() > court_radius)
  }
}

// 0.35 is the radius of the largest trinket.
test "whatever falls on or around any court ends up wholly outside all of them" {
  for court in 0..male_count {
    nearby = (neighbors[court] + [court]).map(other => courts[other])
    for turn in 0..200 {
      for step in 0..15 {
        ground =
          open_ground(courts[court] + direction(F32(turn) * 0.0315) * (F32(step) * 0.4 + 0.01))
        expect nearby.all(middle => (middle - ground).length() > court_radius + 0.35)
      }
    }
  }
}

test "what rolls out past court 55's bower doesn't come to rest in the court behind it" {
  expect (open_ground(vec2(176.82, 28.45)) - courts[35]).length() > court_radius
}

test "the patches near a point include those of all that's in reach" {
  for seed in 0..500 {
    offset = vec2(random(seed + 7) - 0.5, random(seed + 8) - 0.5) * 6
    expect patches_near(point(seed), 3).has(patch_at(point(seed) + offset))
  }
}
