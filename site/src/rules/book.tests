import ./helpers { halves_of, layered_cloud, places_on, shaped_cloud }
import ./shape

test "the front half swings out and turns over, and the back stays on the stick" (turn: u8) {
  stick = Stick { at: vec2(-25, -22), turn: F32(turn) / 41 }
  [left, right] = halves_of(layered_cloud([:cherry]), stick) else panic("it isn't in halves")
  expect left.stick == stick and right.stick.at.x > stick.at.x
  for id in 0..cloud.pile_count {
    // Each half has its cut side toward the viewer, so none of it is in front of that.
    holder = if right.has(id) { right } else { left }
    expect shape.spoke_of(id, holder.stick.turn).outward.z < 0.001
  }
}

type Layers = Int where 0 <= it <= 27

// Each of the four quarters is as thick as it likes, and the stick leans as it does when held up.
test "the halves of a cloud of any shape lie clear of each other, and within the narrowest view" (
  quarters: [Layers; 4],
  turn: u8,
) {
  lumpy = shaped_cloud(84, id => quarters[id % columns / 6])
  stick = Stick { at: vec2(-25, -22), tilt: -0.245, turn: F32(turn) / 41 }
  [left, right] =
    halves_of(lumpy, stick).map(half => places_on(half, lumpy)) else panic("it isn't in halves")
  inner_edge = left.map(place => stick.to_own(place).x).max() else 0
  expect right.all(place => stick.to_own(place).x > inner_edge)
  expect (left + right).all(place => place.x.abs() < 63)
}
