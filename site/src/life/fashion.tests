// Shows these birds every color but one.
fn make_rare(edit society: Society, rare: Color, birds: Int) {
  for bird in 0..birds {
    for id in 0..480 {
      if id % color_count != Int(rare) { society.glimpse(bird, [id]) }
    }
  }
}

test "yesterday's prize is the color that led through the day, and not just at its end" {
  var society = Society.new(), fashion = Fashion.new()
  make_rare(edit society, :red, 200)
  for second in 0..120 { fashion.step(society, F64(second)) }
  expect fashion.yesterdays_prize is none
  expect fashion.polls.last()?.votes == [40, 0, 0, 200, 0, 0, 0, 0]

  make_rare(edit society, :green, 240)
  for second in 120..=150 { fashion.step(society, F64(second)) }
  expect fashion.day == 2 and fashion.yesterdays_prize == :red

  for second in 151..=400 { fashion.step(society, F64(second)) }
  expect fashion.yesterdays_prize == :green and fashion.polls.size == polls_kept
}
