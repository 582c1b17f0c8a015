import ./helpers { wisp_of }

test "a bare stick takes sugar that touches it, and none that misses" {
  var cloud = Cloud()
  expect not cloud.wind(wisp_of(:cherry), Spot { pile: 200, distance: 101 })
  expect cloud.milligrams == 0

  expect cloud.wind(wisp_of(:cherry), Spot { pile: 200, distance: 100 })
  expect cloud.milligrams == 1 and cloud.piles[200].wisps == [wisp_of(:cherry)]
}

test "sugar that was caught catches what the stick couldn't reach" {
  var cloud = Cloud()
  _ = cloud.wind(wisp_of(:cherry), Spot { pile: 200, distance: 0 })
  expect not cloud.wind(wisp_of(:cherry), Spot { pile: 201, distance: 150 })
  expect cloud.wind(wisp_of(:cherry), Spot { pile: 200, distance: 150 })
}

test "wisps slip into hollows, across the seam too" {
  var cloud = Cloud()
  for _ in 0..100 {
    _ = cloud.wind(wisp_of(:cherry), Spot { pile: pile_at(9, 0), distance: 0 })
  }

  expect cloud.piles[pile_at(9, 0)].wisps.size <= 5
  expect cloud.piles[pile_at(9, 23)].wisps.size >= 3
  expect cloud.piles[pile_at(9, 3)].wisps.is_empty()
}

test "a full cloud takes no more" {
  var cloud = Cloud()
  for k in 0..pile_count * 60 {
    _ = cloud.wind(wisp_of(:cherry), Spot { pile: k % pile_count, distance: 0 })
  }

  expect cloud.radius() == 2300 and cloud.milligrams == pile_count * 46
}
