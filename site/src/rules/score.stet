// How a customer judges a cloud, and what they pay for it.
import ./cloud { Cloud, Pile, Wisp }
import ./flavor { Flavor }
import ./machine { steps_per_second }
import ./order { Order }

pub table Point | label: Str {
  colors        | "Colors"
  pattern       | "Pattern"
  weight        | "Weight"
  airiness      | "Airiness"
  time          | "Time"
}

// The points that a cloud meets.
pub data Score { colors: Bool, pattern: Bool, weight: Bool, airiness: Bool, time: Bool }

pub fn Score.meets(self, point: Point) -> Bool {
  match point {
    :colors => @colors
    :pattern => @pattern
    :weight => @weight
    :airiness => @airiness
    :time => @time
  }
}

pub const top_price = 5

// A cloud that's in the wrong colors is refused.
pub fn Score.coins(self) -> Int {
  claim result
    == if @colors {
      1 + Int(@pattern) + Int(@weight) + Int(@airiness) + Int(@time)
    } else {
      0
    }

  if @colors { Point.all.count(point => @meets(point)) } else { 0 }
}

pub const seconds_allowed = 30

// In steps.
pub const time_allowed = seconds_allowed * steps_per_second

// Each color is at least a tenth of the cloud, and together they're at least four fifths.
pub spec fn is_in_colors(cloud: Cloud, colors: [Flavor]) -> Bool {
  cloud.milligrams > 0
    and (every flavor in colors { 10 * cloud.amount(:color(flavor)) >= cloud.milligrams })
    and 5 * colors.sum(flavor => cloud.amount(:color(flavor))) >= 4 * cloud.milligrams
}

// Some wisps of the two colors share a pile, and the inner one is underneath in at least three
// quarters of those pairs.
spec fn is_layered(cloud: Cloud, inner: Flavor, outer: Flavor) -> Bool {
  pairs = cloud.piles.sum(
    pile => pile.wisps.count(wisp => wisp.flavor == inner)
      * pile.wisps.count(wisp => wisp.flavor == outer)
  )
  pairs > 0 and 4 * cloud.piles.sum(pile => underneath(pile.wisps, inner, outer)) >= 3 * pairs
}

spec fn underneath(wisps: [Wisp], inner: Flavor, outer: Flavor) -> Int {
  range_list(0, wisps.size).sum(k => if wisps[k].flavor == outer {
    wisps[..k].count(wisp => wisp.flavor == inner)
  } else {
    0
  })
}

// Some wisps lie directly on another, and at least a third of those differ from it.
spec fn is_mixed(cloud: Cloud) -> Bool {
  stacked = cloud.piles.sum(pile => if pile.wisps.is_empty() { 0 } else { pile.wisps.size - 1 })
  stacked > 0 and 3 * cloud.piles.sum(pile => unlike_below(pile.wisps)) >= stacked
}

spec fn unlike_below(wisps: [Wisp]) -> Int {
  range_list(0, wisps.size).count(k => k > 0 and wisps[k].flavor != wisps[k - 1].flavor)
}

// `waited` is the number of steps on the customer's clock.
pub fn judge(cloud: Cloud, order: Order, waited: Int) -> Score {
  claim result.colors == is_in_colors(cloud, order.colors)
  claim result.pattern == match order.pattern {
    :layered => every k in 1..order.colors.size {
      is_layered(cloud, order.colors[k - 1], order.colors[k])
    }
    :marbled => is_mixed(cloud)
  }

  claim result.weight == (1000 * order.grams <= cloud.milligrams <= 1000 * order.grams + 1000)
  claim result.airiness
    == (cloud.milligrams > 0 and cloud.piles.sum(pile => pile.height) >= 45 * cloud.milligrams)
  claim result.time == (waited <= 30 * 60)

  Score {
    colors: has_colors(cloud, order.colors),
    pattern: match order.pattern {
      :layered => has_layers(cloud, order.colors)
      :marbled => is_marbled(cloud)
    },
    weight: order.grams * 1000 <= cloud.milligrams <= (order.grams + 1) * 1000,
    airiness: cloud.density() is :airy,
    time: waited <= time_allowed,
  }
}

fn has_colors(cloud: Cloud, colors: [Flavor]) -> Bool {
  claim result == is_in_colors(cloud, colors)

  cloud.milligrams > 0
    and colors.all(flavor => milligrams_of(cloud, flavor) * 10 >= cloud.milligrams)
    and colors.sum(flavor => milligrams_of(cloud, flavor)) * 5 >= cloud.milligrams * 4
}

fn milligrams_of(cloud: Cloud, flavor: Flavor) -> Int {
  claim result == cloud.amount(:color(flavor))

  cloud.piles.sum(pile => count_in(pile, flavor))
}

fn count_in(pile: Pile, flavor: Flavor) -> Int { pile.wisps.count(wisp => wisp.flavor == flavor) }

fn has_layers(cloud: Cloud, colors: [Flavor]) -> Bool {
  claim result == every k in 1..colors.size { is_layered(cloud, colors[k - 1], colors[k]) }

  for k in 1..colors.size {
    if not lies_inside(cloud, colors[k - 1], colors[k]) { return false }
  }

  true
}

fn lies_inside(cloud: Cloud, inner: Flavor, outer: Flavor) -> Bool {
  claim result == is_layered(cloud, inner, outer)

  pairs = cloud.piles.sum(pile => count_in(pile, inner) * count_in(pile, outer))
  in_order = cloud.piles.sum(pile => pairs_in_order(pile, inner, outer))
  prove in_order == cloud.piles.sum(pile => underneath(pile.wisps, inner, outer))
  pairs > 0 and in_order * 4 >= pairs * 3
}

// The pairs of wisps in which the inner color is underneath.
fn pairs_in_order(pile: Pile, inner: Flavor, outer: Flavor) -> Int {
  claim result == underneath(pile.wisps, inner, outer)

  var below = 0, pairs = 0
  for wisp in pile.wisps {
    if wisp.flavor == outer { pairs += below }
    if wisp.flavor == inner { below += 1 }
  }

  pairs
}

fn is_marbled(cloud: Cloud) -> Bool {
  claim result == is_mixed(cloud)

  stacked = cloud.piles.sum(pile => max(pile.wisps.size - 1, 0))
  stacked > 0 and cloud.piles.sum(changes_in) * 3 >= stacked
}

// The wisps that lie directly on one of another color.
fn changes_in(pile: Pile) -> Int {
  claim result == unlike_below(pile.wisps)

  var changes = 0
  for k in 1..pile.wisps.size {
    if pile.wisps[k].flavor != pile.wisps[k - 1].flavor { changes += 1 }
  }

  changes
}

// How a buyer's verdict ends.
pub fn Score.words(self) -> Text {
  coins = @coins().with_noun("coin", "coins")
  missed = Point.all.filter(point => not @meets(point)).map(point => point.name)
  if missed.is_empty() { "{coins}!" } else { "{coins}. Missed: {missed.join(", ")}." }
}
