test "a fiber stretches until it has cooled, and then never again" {
  var fiber = Fiber.molten(2)
  fiber.pull(100)
  fiber.pull(150)
  expect fiber.length == 150 and not fiber.is_warm()

  fiber.pull(300)
  expect fiber.centimeters() == 1.5
}

test "a slack fiber doesn't shrink, and a hard pull can't draw it out forever" {
  var fiber = Fiber.molten(3)
  fiber.pull(200)
  fiber.pull(0)
  expect fiber.length == 200

  fiber.pull(1_000_000)
  expect fiber.length == 380
}
