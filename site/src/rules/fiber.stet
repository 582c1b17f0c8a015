// The thread that one speck of sugar is drawn out into. Other modules can't write a Fiber's
// fields, so it can only change in the ways that are claimed here.

// Lengths are in hundredths of a centimeter.
pub const shortest = 40
pub const longest = 380
pub type Length = Int where shortest <= it <= longest

// How many more steps it will stay soft for.
pub type Warmth = Int where 0 <= it <= 100

pub type Fiber { pub readonly length: Length, pub readonly warmth: Warmth }

// Only the head makes these, as a claim in app.stet says.
pub fn Fiber.molten(warmth: Warmth) -> Fiber { Fiber { length: shortest, warmth } }

pub fn Fiber.is_warm(self) -> Bool { @warmth > 0 }

// Lets one step pass while the fiber is pulled across `span`. A warm fiber gives, and cools a
// little. A cold one has set for good.
pub fn Fiber.pull(edit self, span: Int) {
  claim if old @warmth == 0 { identical(self, old self) }
  claim if old @warmth > 0 { @length == max(old @length, min(span, longest)) }
  claim if old @warmth > 0 { @warmth == old @warmth - 1 }

  if not @is_warm() { return }
  @length = span.clamp(@length, longest)
  @warmth -= 1
}

// Sugar that's wound into a cloud sets at the length that it has reached.
pub fn Fiber.cooled(self) -> Fiber {
  claim result.length == @length and not result.is_warm()

  Fiber { length: @length, warmth: 0 }
}

pub fn Fiber.centimeters(self) -> F32 { F32(@length) / 100 }
