import shading { Vec2, vec3 }
import test_tabs { BrowserTab, TestColor, css, open_blank_tab, wait }
import ./life/grounds { Piece }
import ./rules/trinkets { Color, color_of }

with test_tabs

fn open_forest() -> BrowserTab {
  tab = open_blank_tab()
  tab.add_gpu()
  tab.resize(640, 400)
  tab.set_frame_rate(10)
  tab.visit("/")
  wait(200ms)
  tab
}

// The color that's drawn at a point of the forest.
fn color_at(tab: BrowserTab, at: Vec2) -> TestColor {
  on_screen = (at - land.courts[130]) * (400 / 24.0) + vec2(320, 200)
  tab.color_at(css("canvas"), F64(on_screen.x), F64(on_screen.y))
}

test "a court is dark earth, with a pale bower behind it" {
  tab = open_forest()
  court = color_at(tab, land.courts[130] + vec2(0, 2.8))
  expect 70 > court.r > court.g > court.b > 10
  expect color_at(tab, land.bower(130) + vec2(1.15, -1)).r > 100
}

test "each trinket of a court is drawn where it lies, in its own color" {
  (tab, forest) = (open_forest(), first_forest())
  for id in forest.grounds.in_court(130) {
    piece = forest.grounds.pieces[id]
    if is_in_plain_sight(forest, piece) { expect trinket_color_at(tab, piece.at) == color_of(id) }
  }
}

test "a male is drawn in dark blue where he stands" {
  (tab, forest) = (open_forest(), first_forest())
  standing = forest.males.filter(male => male.body.height < 0.01 and is_in_view(male.body.at))
  expect standing.size > 2
  for male in standing {
    breast = color_at(tab, male.body.at - vec2(0, 0.55))
    expect breast.b > breast.r + 25 and breast.b > breast.g + 25 and breast.g < 90
  }
}

fn first_forest() -> Forest {
  var forest = Forest.new(1)
  forest.skip(60)
  forest
}

fn is_in_view(at: Vec2) -> Bool {
  ((at - land.courts[130]) / vec2(18, 11)).max_abs_component() < 1
}

fn is_in_plain_sight(forest: Forest, piece: Piece) -> Bool {
  piece.progress(forest.grounds.now) == 1
    and forest.males.all(
      male => (male.body.at - vec2(0, 0.7 + male.body.height) - piece.at).length() > 1.6
    )
}

// This looks a little off the middle, where a blossom is pale and a button has holes.
fn trinket_color_at(tab: BrowserTab, at: Vec2) -> Color { nearest_color(color_at(tab, at + 0.1)) }

// The trinket color that's most like this one, however brightly it's lit.
fn nearest_color(seen: TestColor) -> Color {
  hue = vec3(F32(seen.r), F32(seen.g), F32(seen.b)).normalize_or_zero()
  nearest = Color.all.max_by(color => {
    pure = vec3(F32(color.hex >> 16), F32((color.hex >> 8) & 255), F32(color.hex & 255))
    pure.normalize_or_zero().dot(hue)
  })

  nearest else panic("there are no colors")
}
