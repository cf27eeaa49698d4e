import ../rules/trinkets { Color }
import ./score { taste_for_blue }

pub fn taste_of(visitor: Visitor) -> Taste { visitor.taste }

fn furnish(edit grounds: Grounds, court: BirdId, colors: [Color]) {
  at = land.courts[court]
  for slot, color in colors {
    id = grounds.scatter(color, none, at, at, true) else panic("the tin is empty")
    expect grounds.make_in_place(id, :pick_up(court)) and grounds.display(court, at, slot)
  }
}

test "she's bored by a color that she keeps seeing, and impressed by a new one" {
  var grounds = Grounds.new(1), visitor = Visitor.new(0)
  furnish(edit grounds, 0, List.filled(20, Color.red))
  furnish(edit grounds, 1, List.filled(20, Color.green))
  for _ in 0..4 { _ = visitor.judge(grounds) }
  expect not visitor.judge(grounds)
  visitor.court = 1
  expect visitor.judge(grounds)
}

test "a fine court wins her only if its owner is there to dance" {
  is_home = each(true, false)
  var grounds = Grounds.new(1), visitor = Visitor.new(0)
  furnish(edit grounds, 0, List.filled(20, Color.green))
  var host = Male.new(if is_home { 0 } else { 1 }, edit grounds)
  if not is_home {
    host.hear_patter(land.courts[1] + 9, edit grounds)
    host.step(edit grounds, 1.5)
  }

  visitor.stay(:watching, 1)
  for _ in 0..11 { visitor.step(edit host, edit grounds, 0.1) }
  expect host.admirers == (if is_home { 1 } else { 0 })
  expect visitor.mood == (if is_home { :delighted } else { :arriving })
}

test "one violet thing in a yellow court doesn't make violet dearer to her" {
  var grounds = Grounds.new(1), visitor = Visitor.new(0)
  visitor.taste.see(List.filled(13, Color.violet) + List.filled(227, Color.white))

  var court = List.filled(30, Color.yellow)
  court.insert(each(0, 15, 30), :violet)
  furnish(edit grounds, 0, court)
  expect visitor.taste.worth(:violet) == 5263
  _ = visitor.judge(grounds)
  expect visitor.taste.worth(:violet) <= 5263 and visitor.taste.times_seen(:yellow) == 30
}

const neat: List<Color> = [:blue, :blue, :red, :red, :red, :green]
const muddled: List<Color> = [:blue, :red, :blue, :red, :red, :green]

test "she scores a court before she takes it in, so it scores less if she comes straight back" {
  var grounds = Grounds.new(1), visitor = Visitor { ..Visitor.new(0), taste: taste_for_blue() }
  furnish(edit grounds, 0, neat)
  _ = visitor.judge(grounds)
  expect visitor.verdict?.score.total() == 748
  expect [Color.blue, :red, :green].map(color => visitor.taste.bar(color)) == [75, 39, 24]
  _ = visitor.judge(grounds)
  expect visitor.verdict?.score.total() == 582
}

test "she sees the spare on the rim, though it earns nothing" {
  var grounds = Grounds.new(1), visitor = Visitor { ..Visitor.new(0), taste: taste_for_blue() }
  furnish(edit grounds, 0, neat)
  at = land.courts[0]
  spare = grounds.scatter(:red, none, at, at, true) else panic("the tin is empty")
  expect grounds.make_in_place(spare, :pick_up(0)) and grounds.display(0, at, 31)
  _ = visitor.judge(grounds)
  expect visitor.verdict?.score.total() == 748 and visitor.taste.times_seen(:red) == 10
}

test "the same trinkets impress her when they're neat, and not when they're muddled" {
  (colors, standard) = each((neat, 747), (neat, 748), (muddled, 397), (muddled, 747))
  var grounds = Grounds.new(1)
  var visitor = Visitor { ..Visitor.new(0), taste: taste_for_blue(), standard }
  furnish(edit grounds, 0, colors)
  score = if colors == neat { 748 } else { 398 }
  expect visitor.judge(grounds) == (standard == score - 1)
  expect visitor.standard == (standard + score) / 2
}
