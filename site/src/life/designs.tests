test "every slot of a pattern is inside the court, and no trinket hides another" {
  design = each(Design.all)
  for slot in 0..full_court {
    expect design.offset(slot).length() < land.court_radius - 0.3
    for other in slot + 1..court_capacity {
      expect (design.offset(slot) - design.offset(other)).length() > 0.42
    }
  }
}

test "the spare slot is on the rim" {
  expect (each(Design.all).offset(full_court).length() - land.court_radius).abs() < 0.05
}
