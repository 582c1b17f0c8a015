import shading { vec2 }
import ./book { Book, parts_of }
import ./flavor { Flavor }
import ./helpers { layered_cloud }
import ./stick { Stick }

const whole = Part { stick: Stick { at: Vec2.zero() } }

test "a pinch takes the outer layers from under the fingers, and another digs deeper" {
  var cloud = layered_cloud([:cherry, :mint, :grape])
  first = sugar_under(cloud, whole, vec2(0, 0)) else panic("the cloud was missed")
  scraps = tear_off(edit cloud, whole, first)
  expect first.z > 15 and scraps.size > 50
  expect scraps.last()?.wisp.flavor == some(Flavor.grape)
  expect not scraps.any(scrap => scrap.wisp.flavor == :cherry)

  second = sugar_under(cloud, whole, vec2(0, 0)) else panic("the cloud was missed")
  expect tear_off(edit cloud, whole, second).any(scrap => scrap.wisp.flavor == :cherry)
}

test "fingers that close beside the cloud find nothing" {
  expect sugar_under(layered_cloud([:cherry]), whole, vec2(10, 0)) is none
  expect sugar_under(Cloud(), whole, vec2(0, 0)) is none
}

test "while the front half still covers the back, the fingers close on the front" {
  cloud = layered_cloud([:cherry, :mint])
  parts = parts_of(whole.stick, Book(cloud, whole.stick))
  for place in [vec2(0, 0), vec2(5, 3), vec2(-4, -8)] {
    expect part_at(cloud, parts, place) == parts[1]
  }
}
