import shading { vec2 }
import ../rules/trinkets { Color }
import ./grounds { show }

const bird = 3
const spot = vec2(5, 5)

fn lose(edit grounds: Grounds, colors: [Color]) {
  for color in colors {
    expect grounds.scatter(color, none, spot, spot, true) is not none
  }
}

test "one blue thing among red ones doesn't make blue dearer, in a glance or a look around" {
  var grounds = Grounds.new(each(1..6))
  show(edit grounds, bird, [(:blue, 5), (:white, 235)])
  lose(edit grounds, [:blue, :red, :red, :red, :red])
  expect grounds.society.minds[bird].taste.worth(:blue) == 9090

  if each(true, false) {
    _ = glance(bird, spot, edit grounds)
  } else {
    _ = look_around(bird, spot, 0, edit grounds)
  }

  taste = grounds.society.minds[bird].taste
  expect taste.worth(:blue) <= 9090 and taste.times_seen(:red) == 4
}
