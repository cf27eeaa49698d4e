import shading
import ../rules/places { BirdId, Place }
import ../rules/trinkets { Color, color_of }
import ./land
import ./male { Pursuit }

// This judges the birds by where their bodies are, and not by what the Society has been told.
test "every theft is from a court that the thief has visited, while its owner is away" {
  var forest = Forest.new(2), thefts = 0
  var has_spied = Set<(BirdId, BirdId)>()
  for _ in 0..600 {
    for id in 0..bird_count {
      errand = forest.males[id].errand
      forest.males[id].step(edit forest.grounds, 0.1)
      at = forest.males[id].body.at
      if errand is :spy(court, _) and (at - land.courts[court]).length() < 4.2 {
        has_spied.add((id, court))
      }

      if errand is :snatch(loot, court) and forest.grounds.in_beak(id) == loot {
        thefts += 1
        expect has_spied.has((id, court))
        expect (at - land.courts[court]).length() < 4.2
        expect (forest.males[court].body.at - land.courts[court]).length() > 4
      }
    }
  }

  expect thefts > 100
}

test "the males give a good share of their time to each pursuit" {
  var forest = Forest.new(3)
  forest.skip(100)
  for pursuit in Pursuit.all {
    share = forest.males.sum(male => male.time_spent[Int(pursuit)]) / F64(bird_count * 100)
    expect 0.1 < share < 0.45
  }
}

test "no two trinkets of a court ever share a slot" {
  var forest = Forest.new(4)
  for _ in 0..30 {
    forest.skip(2)
    for court in 0..bird_count {
      slots = forest.grounds.in_court(court).map(id => forest.grounds.pieces[id].slot)
      expect Set.of(slots).size == slots.size
    }
  }
}

fn prizing(forest: Forest, color: Color) -> Int {
  forest.grounds.society.minds.count(mind => mind.taste.favorite() == color)
}

fn scatter_blue(edit forest: Forest, count: Int, center: shading.Vec2, radius: F32) -> List<Int> {
  List.filled_by(count, _ => {
    at = forest.grounds.somewhere_near(center, radius)
    forest.grounds.scatter(:blue, none, at, at, true) else panic("the tin is empty")
  })
}

test "a handful of the prize color is snapped up in seconds" {
  var forest = Forest.new(5)
  forest.skip(90)
  handful = scatter_blue(edit forest, 6, land.courts[130] + 5, 2)
  forest.skip(15)
  expect handful.count(id => forest.grounds.society.ledger.owner_of(id) is :bird(_)) >= 4
}

test "a flood ends a fashion within a minute, and it comes back once the flood has gone" {
  var forest = Forest.new(6)
  forest.skip(90)
  expect prizing(forest, :blue) > 80

  for court in land.courts { _ = scatter_blue(edit forest, 7, court, 7) }
  forest.skip(60)
  expect prizing(forest, :blue) < 5
  forest.skip(300)
  expect prizing(forest, :blue) > 50
}
