import ./cloud { Cloud, Spot, Wisp, pile_count }
import ./fiber { Fiber }
import ./flavor { Flavor }

pub fn wisp_of(flavor: Flavor) -> Wisp {
  Wisp { flavor, form: :thread, loft: 50, fiber: Fiber.molten(0) }
}

// A smooth cloud with five centimeters of each flavor, from the inside out.
pub fn layered_cloud(flavors: [Flavor]) -> Cloud {
  var cloud = Cloud()
  for flavor in flavors {
    for k in 0..10 * pile_count {
      _ = cloud.wind(wisp_of(flavor), Spot { pile: k % pile_count, distance: 0 })
    }
  }

  cloud
}
