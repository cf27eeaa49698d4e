import shading { vec2 }
import ../life/story { Chapter }
import ./signs { everything }

fn sparks_through(stops: [Vec2?]) -> List<Spark> {
  chapters = List.filled_by(stops.size, k => {
    Chapter { number: k + 1, words: "", ago: "", stop: stops[k], is_theft: false }
  })

  sparks_for(Story { trinket: 0, title: "", whereabouts: "", chapters }, everything)
}

fn rings(sparks: [Spark]) -> List<Vec2> {
  sparks.filter(spark => spark.radius > 0).map(ring => ring.at)
}

test "a thread rings each stop in order, and isn't strung across a spell in the tin" {
  stops = [vec2(10, 20), vec2(30, 20), vec2(50, 20), vec2(70, 20), vec2(90, 20)]
  sparks = sparks_through([stops[0], stops[1], stops[2], none, stops[3], stops[4]])
  expect rings(sparks) == stops

  beads = sparks.filter(spark => spark.radius == 0)
  stretches = List.filled_by(4, k => beads.count(bead => stops[k].x <= bead.at.x < stops[k + 1].x))
  expect stretches == [22, 22, 0, 22] and beads.size == 66
  expect beads.all(bead => (bead.at.y - 20).abs() < 3)
}

test "something that's back in the tin still shows where it has been" {
  expect rings(sparks_through([vec2(10, 20), vec2(30, 20), none])) == [vec2(10, 20), vec2(30, 20)]
  expect sparks_through([]).is_empty()
}
