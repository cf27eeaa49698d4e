import ../rules/trinkets { Color }

fn furnish(edit grounds: Grounds, court: BirdId, color: Color) {
  at = land.courts[court]
  for slot in 0..20 {
    id = grounds.scatter(color, none, at, at, true) else panic("the tin is empty")
    expect grounds.make_in_place(id, :pick_up(court)) and grounds.display(court, at, slot)
  }
}

test "she's bored by a color that she keeps seeing, and impressed by a new one" {
  var grounds = Grounds.new(1), visitor = Visitor.new(0)
  furnish(edit grounds, 0, :red)
  furnish(edit grounds, 1, :green)
  for _ in 0..4 { _ = visitor.judge(grounds) }
  expect not visitor.judge(grounds)
  visitor.court = 1
  expect visitor.judge(grounds)
}

test "a fine court wins her only if its owner is there to dance" {
  is_home = each(true, false)
  var grounds = Grounds.new(1), visitor = Visitor.new(0)
  furnish(edit grounds, 0, :green)
  var host = Male.new(if is_home { 0 } else { 1 }, edit grounds)
  if not is_home {
    host.hear_patter(land.courts[1] + 9, edit grounds)
    host.step(edit grounds, 1.5)
  }

  visitor.stay(:watching, 1)
  for _ in 0..11 { visitor.step(edit host, edit grounds, 0.1) }
  expect host.admirers == (if is_home { 1 } else { 0 })
  expect visitor.mood == (if is_home { :delighted } else { :arriving })
}
