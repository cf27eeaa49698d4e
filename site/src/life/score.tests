// Her bars are blue 100, red 50 and green 24.
pub fn taste_for_blue() -> Taste {
  var taste = Taste.new()
  taste.see(List.filled(6, Color.red) + List.filled(18, Color.green))
  taste
}

// The colors start at the place of honor, and none is an empty place.
fn laid_out(colors: [Color?]) -> List<Placed> {
  var layout = List<Placed>()
  for slot, place in colors {
    color = place else continue
    layout.push(Placed { trinket: slot * color_count + Int(color), slot })
  }

  layout
}

fn points_for(layout: [Placed]) -> List<Int> {
  score = Score.of(layout, taste_for_blue())
  score.earnings.filter(earning => earning.count > 0).map(earning => earning.points())
}

test "each trinket earns her bar for its color, and double if that color lies together" {
  neat = laid_out([:blue, :blue, :red, :red, :red, :green])
  expect points_for(neat) == [400, 300, 48] and Score.of(neat, taste_for_blue()).total() == 748
  expect points_for(laid_out([:blue, :red, :blue, :red, :red, :green])) == [200, 150, 48]
  expect Score.of([], taste_for_blue()).total() == 0
}

test "an empty place separates nothing" {
  expect points_for(laid_out([:blue, :blue, :red, none, :red, :red, :green])) == [400, 300, 48]
}

test "the spare on the rim earns nothing and separates nothing, but the last place does both" {
  neat = laid_out([:blue, :blue, :red, :red, :red, :green])
  trinket = 800 + Int(Color.red)
  expect points_for(neat + [Placed { trinket, slot: 31 }]) == [400, 300, 48]
  expect points_for(neat + [Placed { trinket, slot: 30 }]) == [400, 200, 48]
}

// This is the rule as a person would follow it, by reading the colors off in order.
pub fn score_by_hand(places: [Color?], taste: Taste) -> Int {
  row = places[..min(places.size, 31)].filter_map(place => place)
  row.sum(color => {
    runs = List.filled_by(row.size, k => row[k] == color and (k == 0 or row[k - 1] != color))
    bar = 100_000 / (taste.times_seen(color) + 6) * 100 / 16_666
    if runs.count(begins => begins) == 1 { bar * 2 } else { bar }
  })
}

// Each band is a few places of one color, or a few empty ones.
test "any court scores what it would by hand" (bands: List<(Color?, u8)>, seen: List<Color>) {
  var taste = Taste.new(), places = bands.flat_map(((color, n)) => List.filled(n % 9 + 1, color))
  taste.see(seen)
  places.truncate(32)
  expect Score.of(laid_out(places).reversed(), taste).total() == score_by_hand(places, taste)
}
