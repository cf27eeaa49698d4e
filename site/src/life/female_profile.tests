import ./female { watch, with_taste }
import ./grounds { Grounds, furnish }
import ./male { Male }
import ./score { taste_for_blue }

// She starts with bars of blue 100, red 50 and green 24, and he's at home to dance.
fn after_visiting(colors: [Color]) -> FemaleProfile {
  var grounds = Grounds.new(1), courtship = Courtship.new(1)
  var female = with_taste(taste_for_blue()), host = Male.new(5, edit grounds)
  furnish(edit grounds, 5, colors)
  courtship.record(0, 9, 3000, [])
  courtship.turn_to(2)
  watch(edit female, 5)
  for _ in 0..2 { female.step(edit host, edit grounds, edit courtship, 0.5) }
  FemaleProfile.of(female, courtship)
}

fn explained(profile: FemaleProfile) -> List<Text> {
  score = profile.verdict?.score else panic("she has scored nothing")
  shown_in(score).map(earning => "{words_for(earning)}: {working_for(earning)}") + [sum_of(score)]
}

test "her profile works out her last score by the bars that she had, and shows those she has now" {
  profile = after_visiting([:blue, :blue, :red, :red, :red, :green])
  expect explained(profile) == [
    "2 blue, together: 2 × 100 × 2 = 400",
    "3 red, together: 3 × 50 × 2 = 300",
    "1 green, together: 1 × 24 × 2 = 48",
    "400 + 300 + 48 = 748",
  ]

  expect profile.bars == [75, 100, 100, 39, 100, 100, 24, 100]
  expect (profile.name, profile.doing, profile.host) == ("Ada Fernside", "Admiring", 5)
  expect profile.leader == (5, 748) and profile.chosen == 9 and profile.verdict?.has_counted == true
}

test "her profile says which colors were split up, and gives no sum for one color or none" {
  expect explained(after_visiting([:blue, :red, :blue, :red, :red, :green])) == [
    "2 blue, split up: 2 × 100 = 200",
    "3 red, split up: 3 × 50 = 150",
    "1 green, together: 1 × 24 × 2 = 48",
    "200 + 150 + 48 = 398",
  ]

  expect explained(after_visiting(List.filled(7, Color.blue)))
    == ["7 blue, together: 7 × 100 × 2 = 1,400", "1,400"]
  expect explained(after_visiting([])) == ["0"]
}
