// The ways in which claims sort sugar before they count it. None of this is built.
import ./fiber { Fiber, Length }
import ./flavor { Flavor }

// A milligram is of one color, and if it's cold, it has also set at one length.
pub type Kind = color(Flavor) | set_at(Length)

pub spec fn Kind.has(self, flavor: Flavor, fiber: Fiber) -> Bool {
  match self {
    :color(wanted) => flavor == wanted
    :set_at(length) => fiber.warmth == 0 and fiber.length == length
  }
}

// How the amount of a kind may change while sugar cools. More may set at a length, but a cold fiber
// that stretched, shrank or melted again would leave less at the length that it had set at.
pub spec fn Kind.is_kept(self, before: Int, after: Int) -> Bool {
  after == before or (self is :set_at(_) and after > before)
}
