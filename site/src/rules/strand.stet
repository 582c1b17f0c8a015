// A strand is a chain of specks, each of which is one milligram of sugar.
import shading { Vec2 }
import ./fiber { Fiber }
import ./flavor { Flavor }
import ./heat { Form }
import ./kind { Kind }
import ./machine { flatten, back_inside, step_seconds }

pub data Speck { at: Vec2, velocity: Vec2, flavor: Flavor, fiber: Fiber }

// A hole that's still feeding a strand. `angle` is its place on the head, and `speed` is how fast
// it flings sugar.
pub data Feed { angle: F32, speed: F32, specks_left: Int }

// What has hold of a strand's last speck.
pub type Hold = spinning(Feed) | loose | caught

// It lands once it's `range` of the way to the wall. `seed` makes it look different from others.
pub data Strand { specks: List<Speck>, form: Form, hold: Hold, range: F32, seed: F32, age: Int = 0 }

// How quickly the air takes hold of it. A bead is heavy, so it flies straight.
table drag(form: Form) -> F32 {
  :stub   => 2.0
  :thread => 2.6
  :bead   => 0.35
}

// A stub leaves the head nearly cold, so it has no time to draw out.
table warmth_of(form: Form) -> fiber.Warmth {
  :stub   => 7
  :thread => 55
  :bead   => 90
}

// Adds a molten speck at the hole that feeds the strand.
pub fn Strand.extrude(edit self, flavor: Flavor, feed: Feed, time: F32) {
  claim @specks.size == old @specks.size + 1
  claim every kind: Kind {
    @amount(kind) == old @amount(kind) + Int(kind == :color(flavor))
  }

  outward = machine.hole_direction(feed.angle, time)
  @specks.push(Speck {
    at: flatten(outward * machine.head_radius),
    velocity: flatten(outward * feed.speed + outward.perpendicular() * 36),
    flavor,
    fiber: Fiber.molten(warmth_of(@form)),
  })

  specks_left = feed.specks_left - 1
  @hold = if specks_left > 0 { :spinning(Feed { ..feed, specks_left }) } else { :loose }
}

// Lets the wind carry the strand for one step.
pub fn Strand.drift(edit self, time: F32) {
  claim @specks.size == old @specks.size
  claim every k, before in old @specks {
    before.fiber.is_warm() or @specks[k].fiber == before.fiber
  }

  claim every k, before in old @specks {
    @specks[k].fiber.warmth == max(before.fiber.warmth - 1, 0)
  }

  claim every kind: Kind { kind.is_kept(old @amount(kind), @amount(kind)) }

  @age += 1
  last = @specks.size - 1
  for k, edit speck in @specks {
    is_on_stick = @hold is :caught and k == last
    if not is_on_stick { speck.blow(drag(@form), time) }
  }

  // Working back from the end that's held leaves every link within its length.
  for k in reverse 0..@specks.size {
    leader = @specks.get(k + 1) else @specks[k]
    @specks[k].follow(leader)
  }
}

fn Speck.blow(edit self, grip: F32, time: F32) {
  @velocity += (machine.wind_at(@at, time) - @velocity) * (grip * step_seconds)
  @at = back_inside(@at + @velocity * step_seconds)
}

// A warm fiber draws out to span the gap to the next speck. Whatever gap is left over pulls this
// speck along.
fn Speck.follow(edit self, leader: Speck) {
  gap = @at - leader.at
  distance = gap.length()
  @fiber.pull((distance * 100).to_int_clamped(0, fiber.longest))
  length = link_length(self, leader)
  if distance > length { @at = leader.at + gap * (length / distance) }
}

// Each speck's fiber reaches halfway to both of its neighbors.
pub fn link_length(a: Speck, b: Speck) -> F32 {
  (a.fiber.centimeters() + b.fiber.centimeters()) / 2
}

// Sugar that has landed sets at the length that it has reached.
pub fn Strand.set(edit self) {
  claim @is_cold() and @specks.size == old @specks.size
  claim every k, before in old @specks { @specks[k].fiber.length == before.fiber.length }
  claim every kind: Kind { kind.is_kept(old @amount(kind), @amount(kind)) }

  for edit speck in @specks { speck.fiber = speck.fiber.cooled() }
}

pub spec fn Strand.is_cold(self) -> Bool {
  every speck in @specks { speck.fiber.warmth == 0 }
}

// Nothing stays up for longer than this many steps.
const longest_flight = 900

pub fn Strand.has_landed(self) -> Bool {
  middle = @specks.get(@specks.size / 2) else return true
  is_spent = machine.share_of_way_out(middle.at) >= @range or @age > longest_flight
  @hold is :loose and is_spent and @specks.all(speck => machine.share_of_way_out(speck.at) < 1)
}

// Claims weigh sugar by spec functions such as this, whose sums can't overflow.
pub spec fn weight_of(strands: [Strand]) -> Int { strands.sum(strand => strand.specks.size) }

pub spec fn Strand.amount(self, kind: Kind) -> Int {
  @specks.count(speck => kind.has(speck.flavor, speck.fiber))
}

pub spec fn amount_in(strands: [Strand], kind: Kind) -> Int {
  strands.sum(strand => strand.amount(kind))
}

pub fn milligrams_in(strands: [Strand]) -> Int {
  claim result == weight_of(strands)

  strands.sum(strand => strand.specks.size)
}
