import shading

test "the stand keeps the six newest clouds" {
  var stand = Stand()
  for _ in 0..8 {
    stand.add(Cloud(), Stick { at: shading.Vec2.zero() }, none)
    stand.step()
  }

  expect stand.treats.size == 8 and not stand.treats.any(treat => treat.is_still())
  for _ in 0..carrying_steps { stand.step() }
  expect stand.treats.map(treat => treat.number) == [2, 3, 4, 5, 6, 7]
  expect stand.treats.all(treat => treat.is_still())
}
