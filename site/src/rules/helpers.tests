// Helpers for the tests of the rules.
import shading { Vec2, direction, vec2 }
import ./book { Book, Part, parts_of }
import ./cloud { Cloud, Loft, PileId, Spot, Wisp, pile_count }
import ./evening { Evening }
import ./fiber { Fiber }
import ./flavor { Flavor }
import ./order { Order }
import ./shape
import ./stick { Stick }
import ./strand { Hold, Speck, Strand }
import ./tuft { Tuft }

pub fn wisp_of(flavor: Flavor) -> Wisp {
  Wisp { flavor, form: :thread, loft: 50, fiber: Fiber.molten(0) }
}

// A cold, straight thread. Each speck is `spacing` centimeters to the right of the one before.
pub fn cold_thread(start: Vec2, hold: Hold, size: Size = 10, spacing: F32 = 0.4) -> Strand {
  specks = List.filled_by(size, k => Speck {
    at: start + vec2(F32(k) * spacing, 0),
    velocity: Vec2.zero(),
    flavor: :mint,
    fiber: Fiber.molten(0),
  })

  Strand { specks, form: :thread, hold, range: 1, seed: 0 }
}

// A smooth cloud with five centimeters of each flavor, from the inside out.
pub fn layered_cloud(flavors: [Flavor]) -> Cloud {
  var cloud = Cloud()
  for flavor in flavors {
    for k in 0..10 * pile_count {
      _ = cloud.wind(wisp_of(flavor), Spot { pile: k % pile_count, distance: 0 })
    }
  }

  cloud
}

// A cloud with the given number of wisps in each pile.
pub fn shaped_cloud(loft: Loft, size_of: fn(PileId) -> Int) -> Cloud {
  piled_cloud(loft, id => List.filled(size_of(id), Flavor.cherry))
}

// A cloud with these piles, which are listed from the inside out. A wisp only slips into a lower
// pile, so they're all built up level by level, and then cut down to size.
pub fn piled_cloud(loft: Loft, pile_of: fn(PileId) -> List<Flavor>) -> Cloud {
  piles = List.filled_by(pile_count, id => pile_of(id))
  var cloud = Cloud()
  for level in 0..(piles.map(pile => pile.size).max() else 0) {
    for id, pile in piles {
      wisp = Wisp { ..wisp_of(pile.get(level) else :cherry), loft }
      _ = cloud.wind(wisp, Spot { pile: id, distance: 0 })
    }
  }

  for id, pile in piles {
    while cloud.piles[id].wisps.size > pile.size { _ = cloud.peel(id) }
  }

  cloud
}

// A pile is spelled by its colors' first letters, as in "LLM".
pub fn spelled(letters: Str) -> List<Flavor> {
  letters.bytes.map(
    letter => Flavor.all.first_where(flavor => flavor.label[0] == letter)
      else panic("no such color")
  )
}

// An airy cloud whose piles are all spelled alike.
pub fn spelled_cloud(letters: Str) -> Cloud { piled_cloud(50, _ => spelled(letters)) }

// A cloud with so many milligrams of each color, which are dealt round the piles in turn.
pub fn weighed_cloud(amounts: [(Flavor, Int)], loft: Loft = 50) -> Cloud {
  wisps = amounts.flat_map(((flavor, milligrams)) => [flavor].repeat(milligrams))
  piled_cloud(
    loft,
    id => List.filled_by((wisps.size - id).ceil_div(pile_count), k => wisps[id + k * pile_count]),
  )
}

// A cloud that's all that an order asks for. Marbling changes color at each level.
pub fn cloud_for(order: Order) -> Cloud {
  levels = (order.grams * 1000).ceil_div(pile_count)
  pile = List.filled_by(levels, level => match order.pattern {
    :layered => order.colors[level * order.colors.size / levels]
    :marbled => order.colors[level % order.colors.size]
  })

  piled_cloud(50, _ => pile)
}

// The halves of a cloud that's wide open.
pub fn halves_of(cloud: Cloud, stick: Stick) -> List<Part> {
  var book = Book(cloud, stick)
  for _ in 0..60 { book = book.wider() }
  parts_of(stick, book)
}

// Where each wisp in a part of a cloud is in the picture.
pub fn places_on(part: Part, cloud: Cloud) -> List<Vec2> {
  var places = List<Vec2>()
  for id, pile in cloud.piles {
    if not part.has(id) { continue }
    var height = 0
    for wisp in pile.wisps {
      height += wisp.loft
      places.push(part.stick.to_picture(shape.spoke_of(id, part.stick.turn).at_height(height).xy()))
    }
  }

  places
}

// Where each of a tuft's wisps is in the picture.
pub fn places_of(tuft: Tuft) -> List<Vec2> {
  tuft.scraps.map(scrap => {
    on_stick = shape.spoke_of(scrap.pile, tuft.turn).at_height(scrap.height)
    tuft.at + on_stick.xy().rotate(direction(tuft.tilt))
  })
}

pub fn has_one_near(places: [Vec2], fingers: Vec2, centimeters: F32) -> Bool {
  places.any(place => (place - fingers).length() < centimeters)
}

pub fn pass(edit evening: Evening, steps: Int, is_clock_running: Bool = true) {
  for _ in 0..steps { evening.step(is_clock_running) }
}
