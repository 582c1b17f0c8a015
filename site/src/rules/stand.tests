import shading
import ./cloud { Cloud }
import ./stick { Stick }

test "the stand keeps the six newest clouds" {
  var stand = Stand()
  for _ in 0..8 {
    stand.add(Treat { cloud: Cloud(), from: Stick { at: shading.Vec2.zero() }, book: none })
    stand.step()
  }

  expect stand.exhibits.size == 8 and not stand.exhibits.any(exhibit => exhibit.is_still())
  for _ in 0..carrying_steps { stand.step() }
  expect stand.exhibits.map(exhibit => exhibit.number) == [2, 3, 4, 5, 6, 7]
  expect stand.exhibits.all(exhibit => exhibit.is_still())
}
