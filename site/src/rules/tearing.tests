import shading { vec2 }
import ./flavor { Flavor }
import ./helpers { layered_cloud }

test "tearing off the front half lays every layer bare, and leaves the back alone" {
  var cloud = layered_cloud([:cherry, :mint, :grape])
  scraps = tear_off(edit cloud, :front_half, 0)
  expect scraps.size + cloud.milligrams == 432 * 30
  expect 432 * 13 < scraps.size < 432 * 15
  expect scraps.all(scrap => shape.spoke_of(scrap.pile, 0).outward.z > 0)
  for flavor in [Flavor.cherry, :mint, :grape] {
    expect scraps.count(scrap => scrap.is_on_cut and scrap.wisp.flavor == flavor) > 100
  }
}

test "a pinch takes the outer layers from under the fingers, and another digs deeper" {
  var cloud = layered_cloud([:cherry, :mint, :grape])
  first = sugar_under(cloud, vec2(0, 0), 0) else panic("the cloud was missed")
  scraps = tear_off(edit cloud, :pinch(first), 0)
  expect first.z > 15 and scraps.size > 50
  expect scraps.last()?.wisp.flavor == some(Flavor.grape)
  expect not scraps.any(scrap => scrap.wisp.flavor == :cherry)

  second = sugar_under(cloud, vec2(0, 0), 0) else panic("the cloud was missed")
  expect tear_off(edit cloud, :pinch(second), 0).any(scrap => scrap.wisp.flavor == :cherry)
}

test "fingers that close beside the cloud find nothing" {
  expect sugar_under(layered_cloud([:cherry]), vec2(10, 0), 0) is none
  expect sugar_under(Cloud(), vec2(0, 0), 0) is none
}
