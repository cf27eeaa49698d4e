import ../rules/society { show_all_but }

// Shows these males every color but one.
fn make_rare(edit society: Society, rare: Color, males: Int) {
  for male in 0..males {
    for id in 0..480 {
      if id % color_count != Int(rare) { society.glimpse(male, [id]) }
    }
  }
}

test "yesterday's prize is the color that led through the day, and not just at its end" {
  var society = Society.new(), fashion = Fashion.new()
  make_rare(edit society, :red, 200)
  for second in 0..120 { fashion.step(society, F64(second)) }
  expect fashion.yesterdays_prize is none
  expect fashion.polls.last()?.votes == [5, 5, 5, 205, 5, 5, 5, 5]

  make_rare(edit society, :green, 240)
  for second in 120..=150 { fashion.step(society, F64(second)) }
  expect fashion.day == 2 and fashion.yesterdays_prize == :red

  for second in 151..=400 { fashion.step(society, F64(second)) }
  expect fashion.yesterdays_prize == :green and fashion.polls.size == polls_kept
}

// What the panel counts when each male has seen one trinket of every color but these.
fn poll_with_unseen(unseen: [Color]) -> Poll {
  var society = Society.new(), fashion = Fashion.new()
  for male in 0..male_count { show_all_but(edit society, male, unseen) }
  fashion.step(society, 0.0)
  fashion.polls[0]
}

test "when no male has seen anything, each color is the favorite of 30" {
  expect poll_with_unseen(Color.all).votes == [30; 8]
}

test "a tie between blue and green is shared between them" {
  [blue, 0, 0, 0, 0, 0, green, 0] =
    poll_with_unseen([:blue, :green]).votes else panic("a color that was seen is prized")

  expect 100 <= blue <= 140 and 100 <= green <= 140 and blue + green == 240
}

test "a tie between violet, pink and yellow is shared among them" {
  [0, violet, pink, 0, 0, yellow, 0, 0] =
    poll_with_unseen([:violet, :pink, :yellow]).votes else panic("a color that was seen is prized")

  expect [violet, pink, yellow].all(males => 54 <= males <= 106)
}

test "the one color that nobody has seen is everyone's favorite" {
  expect poll_with_unseen([:white]).votes == [0, 0, 0, 0, 0, 0, 0, 240]
}

test "of two colors with as many males, the panel names the earlier" {
  expect Poll { votes: [20, 0, 0, 110, 0, 0, 110, 0] }.leader() == :red
}

// There are only 255 ways for colors to tie as a male's dearest, so this tries them all.
test "whichever colors are tied, each wins its share of the males, and no other wins any" {
  set_time_limit(2m)
  for bits in 1..256 {
    tied = Color.all.filter(color => (bits >> Int(color)) & 1 == 1)
    share = 240 / F64(tied.size)
    leeway = match tied.size {
      1 | 8 => 0.0
      2 => 20.0
      else => share / 3
    }

    votes = poll_with_unseen(tied).votes
    expect tied.all(color => (F64(votes[Int(color)]) - share).abs() <= leeway)
    expect tied.sum(color => votes[Int(color)]) == 240 and votes.sum() == 240
  }
}
