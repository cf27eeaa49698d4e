fn finish(edit body: Body) -> F32 {
  var highest: F32 = 0
  while not body.is_done() {
    body.step(1.0 / 60.0)
    highest = max(highest, body.height)
  }

  highest
}

test "a bird hops to what's near and flies to what's far, and ends with its beak on it" {
  var body = Body.new(vec2(10, 10))
  body.go_and_peck(vec2(7, 11))
  expect 0 < finish(edit body) < 0.4
  expect body.reach() == vec2(7, 11) and body.facing < -0.9 and body.bow > 0.9

  body.go_and_peck(vec2(27, 5))
  expect finish(edit body) > 2
  expect body.reach() == vec2(27, 5) and body.facing > 0.9 and body.height < 0.01
}

test "a trip to where it already stands only takes its stay" {
  var body = Body.new(vec2(10, 10))
  body.go(body.at, body.at, :upright, 1)
  body.step(0.9)
  expect not body.is_done() and body.at == vec2(10, 10)
  body.step(0.2)
  expect body.is_done()
}
