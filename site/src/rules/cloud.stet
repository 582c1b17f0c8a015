// The sugar on the stick, in whole numbers. The stick's tip is divided into rows and columns, as a
// globe is, and each patch has a pile of wisps that grows outward from it. shape.stet says where
// the piles are in the picture.
import ./fiber { Fiber }
import ./flavor { Flavor }
import ./heat { Form }
import ./kind { Kind }

pub const rows = 18
pub const columns = 24
pub const pile_count = rows * columns

// Lengths are in hundredths of a centimeter. Sugar sticks if it comes within `reach` of a pile.
pub const tallest = 2300
pub const reach = 100

// A wisp that's wound on may slip this many rows and columns, into a hollow.
const slip = 2

pub type PileId = Int where 0 <= it < pile_count
pub type Height = Int where 0 <= it <= tallest

// How thick a layer one wisp makes.
pub const tightest = 14
pub const airiest = 84
pub type Loft = Int where tightest <= it <= airiest

// One milligram of sugar that has been wound on.
pub data Wisp { flavor: Flavor, form: Form, loft: Loft, fiber: Fiber } where fiber.warmth == 0

// A pile has no gaps: its first wisp lies on the stick, and each of the others on the one before.
pub type Pile { pub readonly wisps: List<Wisp> = [], pub readonly height: Height = 0 }
  claim @height == @wisps.sum(wisp => wisp.loft)

fn Pile.has_room(self) -> Bool { @height + airiest <= tallest }

// A place near the stick: the pile that it's over, and how far it is from the stick's surface.
pub data Spot { pile: PileId, distance: Int }

// `milligrams` is exactly the number of wisps.
pub type Cloud { pub readonly piles: List<Pile>, pub readonly milligrams: Size = 0 }
  where piles.size == pile_count
  claim @milligrams == @piles.sum(pile => pile.wisps.size)

pub fn Cloud.new() -> Cloud {
  claim result.milligrams == 0
  claim every kind: Kind { result.amount(kind) == 0 }

  Cloud { piles: List.filled(pile_count, Pile {}) }
}

pub spec fn Cloud.amount(self, kind: Kind) -> Int {
  @piles.sum(pile => pile.wisps.count(wisp => kind.has(wisp.flavor, wisp.fiber)))
}

// Each of the other cloud's piles begins with this one's, in the same order, and may have more on
// top.
pub spec fn Cloud.is_core_of(self, other: Cloud) -> Bool {
  every id in 0..pile_count {
    (inner, outer) = (@piles[id].wisps, other.piles[id].wisps)
    inner.size <= outer.size
      and inner == outer[..inner.size]
      and @piles[id].height <= other.piles[id].height
  }
}

// Columns go round the stick, and rows stop at its ends.
pub fn pile_at(row: Int, column: Int) -> PileId {
  row.clamp(0, rows - 1) * columns + column.floor_mod(columns)
}

// How far down and around each of a pile's four neighbors is.
pub const sides: [(Int, Int); 4] = [(-1, 0), (1, 0), (0, -1), (0, 1)]

pub fn neighbor(pile: PileId, down: Int, around: Int) -> PileId {
  pile_at(pile / columns + down, pile % columns + around)
}

pub spec fn are_near(a: PileId, b: PileId) -> Bool {
  apart = (a % columns - b % columns).abs()
  (a / columns - b / columns).abs() <= slip and (apart <= slip or apart >= columns - slip)
}

pub fn Cloud.is_touched(self, spot: Spot) -> Bool {
  spot.distance <= @piles[spot.pile].height + reach
}

// Winds a wisp on, and returns true, if it touches the stick or the sugar that's already there.
// This is the only way into a cloud.
pub fn Cloud.wind(edit self, wisp: Wisp, spot: Spot) -> Bool {
  spec touches = spot.distance <= old @piles[spot.pile].height + reach
  spec has_room = every pile in old @piles { pile.height + wisp.loft <= tallest }
  claim if result { touches } else { identical(self, old self) }
  claim if touches and has_room { result }

  // A pile with a centimeter to spare turns nothing away, however full the others are.
  claim if touches and old @piles[spot.pile].height <= 2200 { result }
  claim if result { @milligrams == old @milligrams + 1 }
  claim every id in 0..pile_count {
    @piles[id].wisps == (old @piles)[id].wisps
      or (are_near(id, spot.pile) and @piles[id].wisps == (old @piles)[id].wisps + [wisp])
  }

  claim every kind: Kind {
    @amount(kind) == old @amount(kind) + Int(result and kind.has(wisp.flavor, wisp.fiber))
  }

  if not @is_touched(spot) { return false }
  hollow = @hollow_near(spot.pile)
  height = Height.of(@piles[hollow].height + wisp.loft) else return false
  @piles[hollow].wisps.push(wisp)
  @piles[hollow].height = height
  @milligrams += 1
  true
}

// The tallest piles catch the most, so without slipping a cloud would grow into spikes.
pub fn Cloud.hollow_near(self, touched: PileId) -> PileId {
  claim are_near(result, touched)
  claim result == touched or @piles[result].has_room()

  var hollow = touched
  var lowest = if @piles[touched].has_room() { @piles[touched].wisps.size } else { Int.max_value() }
  for down in -slip..=slip {
    for around in -slip..=slip {
      other = neighbor(touched, down, around)
      level = @piles[other].wisps.size + (down.abs() + around.abs()) / 3
      if level < lowest and @piles[other].has_room() { (hollow, lowest) = (other, level) }
    }
  }

  hollow
}

// Takes the outermost wisp off a pile. This is the only way out of a cloud.
pub fn Cloud.peel(edit self, id: PileId) -> Wisp? {
  claim result == old @piles[id].wisps.last()
  claim if result is some(wisp) {
    @piles[id].wisps + [wisp] == old @piles[id].wisps and @milligrams == old @milligrams - 1
  } else {
    identical(self, old self)
  }

  claim every other in 0..pile_count { other == id or @piles[other] == (old @piles)[other] }
  claim every kind: Kind {
    @amount(kind)
      == old @amount(kind) - Int(result is some(wisp) and kind.has(wisp.flavor, wisp.fiber))
  }

  wisp = try @piles[id].wisps.last()
  @piles[id].wisps.pop()
  @piles[id].height -= wisp.loft
  @milligrams -= 1
  wisp
}

// By now so many piles are at their tallest that it's no use catching more.
pub fn Cloud.is_full(self) -> Bool { @radius() >= tallest - 250 }

// The mean height of the piles.
pub fn Cloud.radius(self) -> Int { @piles.sum(pile => pile.height) / pile_count }

pub type Density = lollipop | dense | airy

// This goes by the mean loft of the wisps.
pub fn Cloud.density(self) -> Density {
  match @piles.sum(pile => pile.height) / max(@milligrams, 1) {
    ..=24 => :lollipop
    ..=44 => :dense
    else => :airy
  }
}
