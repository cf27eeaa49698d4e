// Looks for colors in what the GPU has drawn. A point of the forest is where `open_forest` shows
// it.
import shading { Vec2, vec2, vec3 }
import test_tabs { BrowserTab, TestColor, wait }
import ../../life/body { Body }
import ../../life/forest { Forest }
import ../../life/grounds { Piece }
import ../../life/land
import ../../page/camera { opening_court }
import ../../rules/trinkets { Color }
import ./tabs { canvas, window }
import ./touches { in_window }

// Drawing is slow in a test, so it's done only when there's something to look for.
pub fn draw(tab: BrowserTab) {
  tab.set_gpu_drawing(true)
  wait(100ms)
}

pub fn is_in_view(at: Vec2) -> Bool {
  ((in_window(at) - window / 2) / window).max_abs_component() < 0.44
}

pub fn color_in_window(tab: BrowserTab, at: Vec2) -> TestColor {
  tab.color_at(canvas, F64(at.x), F64(at.y))
}

pub fn color_at(tab: BrowserTab, at: Vec2) -> TestColor { color_in_window(tab, in_window(at)) }

// This looks a little off the middle, where a blossom is pale and a button has holes.
pub fn trinket_color_at(tab: BrowserTab, at: Vec2) -> Color {
  nearest_color(color_at(tab, at + 0.1))
}

// The trinket color that's most like this one, however brightly it's lit.
pub fn nearest_color(seen: TestColor) -> Color {
  hue = vec3(F32(seen.r), F32(seen.g), F32(seen.b)).normalize_or_zero()
  nearest = Color.all.max_by(color => {
    pure = vec3(F32(color.hex >> 16), F32((color.hex >> 8) & 255), F32(color.hex & 255))
    pure.normalize_or_zero().dot(hue)
  })

  nearest else panic("there are no colors")
}

// Whether a trinket has landed, and no bird is in front of it.
pub fn is_in_plain_sight(forest: Forest, piece: Piece) -> Bool {
  is_in_view(piece.at)
    and piece.progress(forest.grounds.now) == 1
    and forest.females.all(female => is_clear_of(female.body, piece.at))
    and forest.males.all(male => is_clear_of(male.body, piece.at))
}

fn is_clear_of(body: Body, at: Vec2) -> Bool { (body.middle() - at).length() > 1.6 }

// A wall is thin sticks with gaps between them, so this looks all the way across one.
pub fn shows_bower(tab: BrowserTab) -> Bool {
  across = List.filled_by(
    10,
    k => color_at(tab, land.bower(opening_court) + vec2(-0.8 - F32(k) * 0.07, -1)),
  )
  across.count(color => color.r > 100 and color.r > color.g > color.b) >= 4
}
