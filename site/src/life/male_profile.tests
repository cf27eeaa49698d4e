import ../rules/orders { male_who_puts }
import ./grounds { show, show_all_but }

test "his profile weighs each color against an unseen one, and each pursuit against his life" {
  var grounds = Grounds.new(1)
  var male = Male.new(2, edit grounds)
  show(edit grounds, 2, [(:blue, 6), (:red, 18)])
  male.dance(edit grounds)
  male.step(edit grounds, 2, has_audience: false)

  profile = MaleProfile.of(male, grounds, Courtship.new(1))
  expect profile.name == "Felix Wattle" and profile.doing == "Dancing for a visitor"
  expect profile.favorite == :white and profile.bars == [50, 100, 100, 24, 100, 100, 100, 100]
  expect profile.time_shares == [0, 100, 0, 0] and profile.is_guarding
}

test "a look at something red beside something of his favorite color doesn't raise red's bar" {
  var grounds = Grounds.new(1)
  male = Male.new(2, edit grounds)
  show(edit grounds, 2, Color.all.filter(color => color != :blue).map(color => (color, 20)))
  before = MaleProfile.of(male, grounds, Courtship.new(1)).bars[Int(Color.red)]
  grounds.notice(2, [Int(Color.blue), Int(Color.red)])
  expect MaleProfile.of(male, grounds, Courtship.new(1)).bars[Int(Color.red)] <= before
  expect MaleProfile.of(male, grounds, Courtship.new(1)).bars[Int(Color.blue)] == 85
}

test "a male's card names the first of his tied colors, until he sees one of that color" {
  var grounds = Grounds.new(1)
  male = Male.new(male_who_puts(:yellow, before: :red), edit grounds)
  show_all_but(edit grounds, male.id, [:red, :yellow])
  profile = MaleProfile.of(male, grounds, Courtship.new(1))
  expect profile.favorite == :yellow and profile.bars == [85, 85, 85, 100, 85, 100, 85, 85]

  show(edit grounds, male.id, [(:green, 1)])
  expect MaleProfile.of(male, grounds, Courtship.new(1)).favorite == :yellow
  show(edit grounds, male.id, [(:yellow, 1)])
  expect MaleProfile.of(male, grounds, Courtship.new(1)).favorite == :red
}

expect describe(:fetch(Int(Color.orange)), "") == "Going after an orange button"
