import shading { Vec2, direction }
import ./cloud { Cloud, Spot, Wisp, pile_count }
import ./fiber { Fiber }
import ./flavor { Flavor }
import ./shape
import ./tuft { Tuft }

pub fn wisp_of(flavor: Flavor) -> Wisp {
  Wisp { flavor, form: :thread, loft: 50, fiber: Fiber.molten(0) }
}

// A smooth cloud with five centimeters of each flavor, from the inside out.
pub fn layered_cloud(flavors: [Flavor]) -> Cloud {
  var cloud = Cloud()
  for flavor in flavors {
    for k in 0..10 * pile_count {
      _ = cloud.wind(wisp_of(flavor), Spot { pile: k % pile_count, distance: 0 })
    }
  }

  cloud
}

// Where each of a tuft's wisps is in the picture.
pub fn places_of(tuft: Tuft) -> List<Vec2> {
  tuft.scraps.map(scrap => {
    on_stick = shape.spoke_of(scrap.pile, tuft.turn).at_height(scrap.height)
    tuft.at + on_stick.xy().rotate(direction(tuft.tilt))
  })
}

pub fn has_one_near(places: [Vec2], fingers: Vec2, centimeters: F32) -> Bool {
  places.any(place => (place - fingers).length() < centimeters)
}
