import ./grounds { furnish, give }
import ./score { taste_for_blue }

pub fn taste_of(female: Female) -> Taste { female.taste }

pub fn with_taste(taste: Taste) -> Female { Female { ..Female.new(0), taste } }

test "she's bored by a color that she keeps seeing, and impressed by a new one" {
  var grounds = Grounds.new(1), female = Female.new(0)
  furnish(edit grounds, 0, List.filled(20, Color.red))
  furnish(edit grounds, 1, List.filled(20, Color.green))
  for _ in 0..4 { _ = female.judge(grounds) }
  expect not female.judge(grounds)
  female.court = 1
  expect female.judge(grounds)
}

test "a fine court wins her only if its owner is there to dance" {
  is_home = each(true, false)
  var grounds = Grounds.new(1), female = Female.new(0)
  furnish(edit grounds, 0, List.filled(20, Color.green))
  var host = Male.new(if is_home { 0 } else { 1 }, edit grounds)
  if not is_home {
    host.hear_patter(land.courts[1] + 9, edit grounds)
    host.step(edit grounds, 1.5, has_audience: false)
  }

  var courtship = Courtship.new(1)
  female.stay(:watching, 1)
  for _ in 0..11 { female.step(edit host, edit grounds, edit courtship, 0.1) }
  expect courtship.dances.map(dance => dance.score) == (if is_home { [4000] } else { [] })
  expect female.verdict?.has_counted == is_home
  expect host.admirers == (if is_home { 1 } else { 0 })
  expect female.mood == (if is_home { :delighted } else { :arriving })
}

test "one violet thing in a yellow court doesn't make violet dearer to her" {
  var grounds = Grounds.new(1), female = Female.new(0)
  female.taste.see(List.filled(13, Color.violet) + List.filled(227, Color.white))

  var court = List.filled(30, Color.yellow)
  court.insert(each(0, 15, 30), :violet)
  furnish(edit grounds, 0, court)
  expect female.taste.worth(:violet) == 5263
  _ = female.judge(grounds)
  expect female.taste.worth(:violet) <= 5263 and female.taste.times_seen(:yellow) == 30
}

const neat: List<Color> = [:blue, :blue, :red, :red, :red, :green]
const muddled: List<Color> = [:blue, :red, :blue, :red, :red, :green]

test "she scores a court before she takes it in, so it scores less if she comes straight back" {
  var grounds = Grounds.new(1), female = with_taste(taste_for_blue())
  furnish(edit grounds, 0, neat)
  _ = female.judge(grounds)
  expect female.verdict?.score.total() == 748
  expect [Color.blue, :red, :green].map(color => female.taste.bar(color)) == [75, 39, 24]
  _ = female.judge(grounds)
  expect female.verdict?.score.total() == 582
}

test "she sees the spare on the rim, though it earns nothing" {
  var grounds = Grounds.new(1), female = with_taste(taste_for_blue())
  furnish(edit grounds, 0, neat)
  give(edit grounds, 0, :red, 31)
  _ = female.judge(grounds)
  expect female.verdict?.score.total() == 748 and female.taste.times_seen(:red) == 10
}

test "the same trinkets impress her when they're neat, and not when they're muddled" {
  (colors, standard) = each((neat, 747), (neat, 748), (muddled, 397), (muddled, 747))
  var grounds = Grounds.new(1)
  var female = Female { ..Female.new(0), taste: taste_for_blue(), standard }
  furnish(edit grounds, 0, colors)
  score = if colors == neat { 748 } else { 398 }
  expect female.judge(grounds) == (standard == score - 1)
  expect female.standard == (standard + score) / 2
}

// Has her watch a court for one more second.
pub fn watch(edit female: Female, court: MaleId) {
  (female.court, female.body) = (court, Body.new(land.bower(court)))
  female.stay(:watching, 1)
}

// She'll leave off watching this court in the next step, however short it is.
pub fn about_to_leave(id: FemaleId, court: MaleId, taste: Taste) -> Female {
  Female { ..Female.new(id), court, body: Body.new(land.bower(court)), taste }
}

fn male_at(court: MaleId, is_home: Bool, edit grounds: Grounds) -> Male {
  var male = Male.new(court, edit grounds)
  if not is_home { male.hear_patter(land.courts[court] + 9, edit grounds) }
  if not is_home { male.step(edit grounds, 1.5, has_audience: false) }
  male
}

test "she passes over a better court whose owner was out, and one that's only as good" {
  var grounds = Grounds.new(1), female = Female.new(0), courtship = Courtship.new(1)
  var scores = List<Int?>()
  for (court, blues, reds) in [(1, 4, 1), (2, 7, 0), (3, 4, 1), (1, 0, 0)] {
    furnish(edit grounds, court, List.filled(blues, Color.blue) + List.filled(reds, Color.red))
    var host = male_at(court, court != 2, edit grounds)

    // By her second visit to the first court, she remembers six blue things too.
    female.taste = taste_for_blue()
    if blues == 0 { female.taste.see(List.filled(6, Color.blue)) }
    watch(edit female, court)
    for _ in 0..2 { female.step(edit host, edit grounds, edit courtship, 0.5) }
    scores.push(female.verdict?.score.total())
  }

  expect scores == [900, 1400, 900, 500]
  expect courtship.dances.map(dance => (dance.male, dance.score)) == [(1, 900), (3, 900), (1, 500)]
  courtship.turn_to(2)
  expect courtship.choices[0] == 1
}

test "she chooses her only dancer though his court is empty, and nobody if he was out" {
  is_home = each(true, false)
  var grounds = Grounds.new(1), female = Female.new(0), courtship = Courtship.new(1)
  var host = male_at(0, is_home, edit grounds)
  watch(edit female, 0)
  for _ in 0..2 { female.step(edit host, edit grounds, edit courtship, 0.5) }
  courtship.turn_to(2)
  expect courtship.choices[0] == (if is_home { 0 } else { none })

  female.move_on(edit grounds, courtship)
  expect female.mood == (if is_home { :seeking } else { :arriving })
}

test "she finishes her visit, celebrates for five seconds unseeing and unseen, and goes on" {
  var grounds = Grounds.new(1), female = Female.new(0), courtship = Courtship.new(1)
  furnish(edit grounds, 130, neat)
  furnish(edit grounds, 0, neat)
  var host = male_at(0, true, edit grounds), chosen = male_at(130, each(true, false), edit grounds)
  courtship.record(0, 130, 748, [])
  courtship.turn_to(2)

  female.stay(:arriving, 1)
  var moods = [female.mood].list()
  while female.court == 0 {
    female.step(edit host, edit grounds, edit courtship, 0.125)
    if moods.last() != female.mood { moods.push(female.mood) }
  }

  expect moods == [:arriving, :watching, :delighted, :seeking] and female.court == 130
  (her, him, society, record) = (copy female, copy chosen, copy grounds.society, copy courtship)
  var seconds = 0.0
  while female.court == 130 {
    if female.mood == :celebrating {
      expect (female.body.at - land.bower(130)).length() < 0.31
      seconds += 0.125
    }

    female.step(edit chosen, edit grounds, edit courtship, 0.125)
  }

  expect seconds == 5.0 and female.mood == :arriving and land.neighbors[130].has(female.court)
  expect female.taste == her.taste and female.verdict == her.verdict
  expect chosen == him and grounds.society == society and courtship == record
  expect courtship.times_chosen[130] == 1
}
