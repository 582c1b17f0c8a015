test "a place on a pile's spoke is over that pile, on either side of the stick" (
  pile: PileId,
  height: cloud.Height,
  is_left: Bool,
) {
  // The stick is turned until the pile is on the outline.
  side: F32 = if is_left { pi } else { 0 }
  turn = side - (F32(pile % columns) + 0.5) / columns * tau
  place = spoke_of(pile, turn).at_height(height)
  expect place.z.abs() < 0.001 and (place.x < 0) == is_left

  spot = spot_at(place.xy(), turn)
  expect spot.pile == pile and (spot.distance - height).abs() <= 1
}

test "a bare stick is touched within a centimeter of its tip's surface" {
  bare = Cloud()
  for place in [vec2(1.6, 0), vec2(-1.6, 4), vec2(0, -6.1), vec2(0, 0)] {
    expect bare.is_touched(spot_at(place, 1))
  }

  for place in [vec2(1.8, 0), vec2(-1.8, 4), vec2(0, -6.3), vec2(1.5, 6)] {
    expect not bare.is_touched(spot_at(place, 1))
  }
}

test "a bare stick's outline is its own surface" {
  expect outline_toward(Cloud(), vec2(-9, 2), 0) == vec2(-0.7, 2)
}
