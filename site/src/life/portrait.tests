import ../rules/orders { male_who_puts }
import ./grounds { show, show_all_but }

test "a portrait weighs each color against an unseen one, and each pursuit against his life" {
  var grounds = Grounds.new(1)
  var male = Male.new(2, edit grounds)
  show(edit grounds, 2, [(:blue, 6), (:red, 18)])
  male.dance(edit grounds)
  male.step(edit grounds, 2)

  portrait = Portrait.of(male, grounds, Courtship.new(1))
  expect portrait.name == "Felix Wattle" and portrait.doing == "Dancing for a visitor"
  expect portrait.favorite == :white and portrait.worths == [50, 100, 100, 24, 100, 100, 100, 100]
  expect portrait.day == [0, 100, 0, 0] and portrait.is_guarding
}

test "a look at something red beside something of his favorite color doesn't raise red's bar" {
  var grounds = Grounds.new(1)
  male = Male.new(2, edit grounds)
  show(edit grounds, 2, Color.all.filter(color => color != :blue).map(color => (color, 20)))
  before = Portrait.of(male, grounds, Courtship.new(1)).worths[Int(Color.red)]
  grounds.notice(2, [Int(Color.blue), Int(Color.red)])
  expect Portrait.of(male, grounds, Courtship.new(1)).worths[Int(Color.red)] <= before
  expect Portrait.of(male, grounds, Courtship.new(1)).worths[Int(Color.blue)] == 85
}

test "a male's card names the first of his tied colors, until he sees one of that color" {
  var grounds = Grounds.new(1)
  male = Male.new(male_who_puts(:yellow, before: :red), edit grounds)
  show_all_but(edit grounds, male.id, [:red, :yellow])
  portrait = Portrait.of(male, grounds, Courtship.new(1))
  expect portrait.favorite == :yellow and portrait.worths == [85, 85, 85, 100, 85, 100, 85, 85]

  show(edit grounds, male.id, [(:green, 1)])
  expect Portrait.of(male, grounds, Courtship.new(1)).favorite == :yellow
  show(edit grounds, male.id, [(:yellow, 1)])
  expect Portrait.of(male, grounds, Courtship.new(1)).favorite == :red
}

expect describe(:fetch(Int(Color.orange)), "") == "Going after an orange button"
