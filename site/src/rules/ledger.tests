const noon = Occasion { second: 60, x: 100, y: 200 }

test "a trinket's history has each change of owner, but not a move from beak to court" {
  var ledger = Ledger.new()
  route: List<Place> = [:ground(7), :beak(3), :court(3), :beak(9), :court(9)]
  for place in route { ledger.transfer(42, place, noon) }

  history = ledger.entries[42].history
  expect history.map(deed => deed.from) == [:people, :nobody, :male(3)]
  expect history.map(deed => deed.to) == [:nobody, :male(3), :male(9)]
  expect ledger.contents(:court(9)).has(42) and ledger.contents(:court(3)).size == 0
}

test "moving a trinket to where it already is changes nothing" {
  var ledger = Ledger.new()
  ledger.transfer(0, :tin(:blue), noon)
  expect ledger.contents(:tin(:blue)).size == 2400 and ledger.entries[0].history.is_empty()
}
