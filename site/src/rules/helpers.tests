import shading { Vec2, direction }
import ./book { Book, Part, parts_of }
import ./cloud { Cloud, Loft, PileId, Spot, Wisp, pile_count }
import ./fiber { Fiber }
import ./flavor { Flavor }
import ./shape
import ./stick { Stick }
import ./tuft { Tuft }

pub fn wisp_of(flavor: Flavor) -> Wisp {
  Wisp { flavor, form: :thread, loft: 50, fiber: Fiber.molten(0) }
}

// A smooth cloud with five centimeters of each flavor, from the inside out.
pub fn layered_cloud(flavors: [Flavor]) -> Cloud {
  var cloud = Cloud()
  for flavor in flavors {
    for k in 0..10 * pile_count {
      _ = cloud.wind(wisp_of(flavor), Spot { pile: k % pile_count, distance: 0 })
    }
  }

  cloud
}

// A cloud with the given number of wisps in each pile.
pub fn shaped_cloud(loft: Loft, size_of: fn(PileId) -> Int) -> Cloud {
  sizes = List.filled_by(pile_count, id => size_of(id))
  var cloud = Cloud()
  for k in 0..(sizes.max() else 0) * pile_count {
    _ = cloud.wind(Wisp { ..wisp_of(:cherry), loft }, Spot { pile: k % pile_count, distance: 0 })
  }

  for id, size in sizes {
    while cloud.piles[id].wisps.size > size { _ = cloud.peel(id) }
  }

  cloud
}

// The halves of a cloud that's wide open.
pub fn halves_of(cloud: Cloud, stick: Stick) -> List<Part> {
  var book = Book(cloud, stick)
  for _ in 0..60 { book = book.wider() }
  parts_of(stick, book)
}

// Where each wisp in a part of a cloud is in the picture.
pub fn places_on(part: Part, cloud: Cloud) -> List<Vec2> {
  var places = List<Vec2>()
  for id, pile in cloud.piles {
    if not part.has(id) { continue }
    var height = 0
    for wisp in pile.wisps {
      height += wisp.loft
      places.push(part.stick.to_picture(shape.spoke_of(id, part.stick.turn).at_height(height).xy()))
    }
  }

  places
}

// Where each of a tuft's wisps is in the picture.
pub fn places_of(tuft: Tuft) -> List<Vec2> {
  tuft.scraps.map(scrap => {
    on_stick = shape.spoke_of(scrap.pile, tuft.turn).at_height(scrap.height)
    tuft.at + on_stick.xy().rotate(direction(tuft.tilt))
  })
}

pub fn has_one_near(places: [Vec2], fingers: Vec2, centimeters: F32) -> Bool {
  places.any(place => (place - fingers).length() < centimeters)
}
