pub fn memory_of(taste: Taste) -> List<Color> { taste.recent }

fn after_seeing(colors: [Color]) -> Taste {
  var taste = Taste.new()
  for color in colors { taste.see([color]) }
  taste
}

test "a flood cheapens a color, until other sights have pushed it out of his mind" {
  var taste = after_seeing(List.filled(memory_span, Color.blue))
  expect taste.worth(:blue) * 40 < taste.worth(:red)

  for _ in 1..memory_span { taste.see([:red]) }
  expect taste.times_seen(:blue) == 1
  taste.see([:red])
  expect taste.worth(:blue) == Taste.new().worth(:blue)
}

test "seeing a color that fills his whole memory leaves its worth as it was" {
  var taste = after_seeing(List.filled(memory_span, Color.pink))
  before = taste.worth(:pink)
  taste.see([:pink])
  expect taste.worth(:pink) == before
}

test "he makes room by forgetting the oldest things that aren't of the sight's colors" {
  var taste = after_seeing([:violet, :green, :red, :green] + List.filled(236, Color.white))
  taste.see([:violet, :yellow])
  expect [Color.violet, :green, :red, :white, :yellow].map(color => taste.times_seen(color))
    == [2, 1, 0, 236, 1]
}

test "he takes in only as much of a sight as forgetting other colors makes room for" {
  var taste = after_seeing(List.filled(238, Color.white) + [:green, :green])
  taste.see([:red, :white, :red, :red])
  expect [Color.white, :green, :red].map(color => taste.times_seen(color)) == [239, 0, 1]
}
