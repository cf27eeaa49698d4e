// What the GPU draws of the forest.
import shading { Rgb, direction, gray, random, rgb, vec2 }
import test_tabs { BrowserTab, wait }
import ../art/birds { Bird }
import ../life/forest { Forest }
import ../life/land
import ../page/camera { Camera, opening_court }
import ../rules/trinkets { color_of }
import ./helpers/picture {
  color_at, color_in_window, draw, is_in_plain_sight, is_in_view, nearest_color, shows_bower,
  trinket_color_at,
}
import ./helpers/tabs { open_forest, window }
import ./helpers/touches { center_on }

// helpers/tabs.tests says why each test has a time limit.
with test_tabs

test "a court is dark earth, with a pale bower behind it and its trinkets in their slots" {
  set_time_limit(5m)
  (tab, forest) = (open_forest(), Forest.settled())
  draw(tab)
  court = color_at(tab, land.courts[opening_court] + vec2(0, 2.8))
  expect 70 > court.r > court.g > court.b > 5
  expect shows_bower(tab)

  shown = forest.grounds.in_court(opening_court)
    .filter(id => is_in_plain_sight(forest, forest.grounds.pieces[id]))
  expect shown.size > 15
  for id in shown {
    expect trinket_color_at(tab, forest.grounds.pieces[id].at) == color_of(id)
  }
}

test "a male is drawn in dark blue where he stands, and a female in olive and cream" {
  set_time_limit(5m)
  (tab, forest) = (open_forest(), Forest.settled())
  draw(tab)
  standing = forest.males.filter(male => male.body.height < 0.01 and is_in_view(male.body.at))
  expect standing.size >= 2
  for male in standing {
    breast = color_at(tab, male.body.at - vec2(0, 0.55))
    expect breast.b > breast.r + 20 and breast.b > breast.g + 20 and breast.g < 90

    // His head is on the side that he's facing.
    head = color_at(
      tab,
      male.body.middle().mix(Bird.of(male.body, male.id, forest.grounds.now).beak(), 0.4),
    )
    expect head.b > head.r + 20 and head.b > head.g + 20
  }

  female = forest.females.first_where(one => one.body.height < 0.01 and is_in_view(one.body.at))
    else panic("no female is in view")

  // She bobs her head, so this looks at several points from her neck up.
  neck = List.filled_by(
    6,
    k => color_at(tab, female.body.at + vec2(0.3 + F32(k) * 0.03, -0.8 - F32(k) * 0.05)),
  )
  expect neck.count(color => color.g > color.r > color.b and color.g > 110) >= 3
}

test "a thief carries his loot in his beak, and a ring spreads from where it lay" {
  set_time_limit(5m)
  (tab, forest) = (open_forest(), Forest.settled())
  (thief, loot) = fresh_theft(forest)
  (piece, camera) = (forest.grounds.pieces[loot], Camera.new(window))
  center_on(tab, piece.at)
  draw(tab)

  beak = Bird.of(forest.males[thief].body, thief, forest.grounds.now).beak()
  expect nearest_color(color_in_window(tab, window / 2 + (beak + 0.1 - piece.at) * camera.scale))
    == color_of(loot)
  radius = (0.3 + F32(forest.grounds.now - piece.moved) * 1.1) * camera.scale
  ring =
    List.filled_by(12, k => color_in_window(tab, window / 2 + direction(F32(k) * 0.52) * radius))
  expect ring.count(color => max(color.r, max(color.g, color.b)) > 170) == 12
}

// The latest theft that's well away from the forest's edge, where the camera can't center on it,
// and whose ring has spread clear of the loot.
fn fresh_theft(forest: Forest) -> (Int, Int) {
  thefts = forest.males.filter_map(male => {
    loot = try forest.grounds.in_beak(male.id)
    is_inland = ((male.body.at - land.size / 2) / land.size).max_abs_component() < 0.4
    has_spread = forest.grounds.pieces[loot].moved < forest.grounds.now
    if male.pursuit == :stealing and is_inland and has_spread { (male.id, loot) } else { none }
  })

  thefts.max_by(((_, loot)) => forest.grounds.pieces[loot].moved) else panic("nobody is stealing")
}

test "night is darker and bluer than day" {
  set_time_limit(5m)
  tab = open_forest()
  draw(tab)
  day = overall_color(tab)
  tab.set_gpu_drawing(false)
  tab.click("Hurry")
  wait(23s)
  draw(tab)
  night = overall_color(tab)
  expect day.g > day.b * 1.2 and night.g < day.g * 0.8 and night.b > night.r
}

fn overall_color(tab: BrowserTab) -> Rgb {
  var sum = gray(0)
  for k in 0..40 {
    seen = color_in_window(tab, vec2(random(k), random(k + 99)) * window)
    sum += rgb(F32(seen.r), F32(seen.g), F32(seen.b))
  }

  sum
}
