// How a customer judges a cloud, and what they pay for it.
import ./cloud { Cloud, Pile }
import ./flavor { Flavor }
import ./machine { steps_per_second }
import ./wish { Wish }

pub table Point | label: Str {
  colors        | "Colors"
  pattern       | "Pattern"
  weight        | "Weight"
  airiness      | "Airiness"
  time          | "Time"
}

// The points that a cloud meets.
pub data Score { colors: Bool, pattern: Bool, weight: Bool, airiness: Bool, time: Bool }

pub fn Score.meets(self, point: Point) -> Bool {
  match point {
    :colors => @colors
    :pattern => @pattern
    :weight => @weight
    :airiness => @airiness
    :time => @time
  }
}

pub const top_price = 5

// A cloud that's in the wrong colors is refused.
pub fn Score.coins(self) -> Int {
  if @colors { Point.all.count(point => @meets(point)) } else { 0 }
}

// In steps.
pub const time_allowed = 30 * steps_per_second

// `waited` is the number of steps on the customer's clock.
pub fn judge(cloud: Cloud, wish: Wish, waited: Int) -> Score {
  Score {
    colors: has_colors(cloud, wish.colors),
    pattern: match wish.pattern {
      :layered => has_layers(cloud, wish.colors)
      :marbled => is_marbled(cloud)
    },
    weight: wish.grams * 1000 <= cloud.milligrams <= (wish.grams + 1) * 1000,
    airiness: cloud.density() is :airy,
    time: waited <= time_allowed,
  }
}

fn has_colors(cloud: Cloud, colors: [Flavor]) -> Bool {
  amounts = colors.map(flavor => cloud.piles.sum(pile => count_in(pile, flavor)))
  cloud.milligrams > 0
    and amounts.all(amount => amount * 10 >= cloud.milligrams)
    and amounts.sum() * 5 >= cloud.milligrams * 4
}

fn count_in(pile: Pile, flavor: Flavor) -> Int { pile.wisps.count(wisp => wisp.flavor == flavor) }

fn has_layers(cloud: Cloud, colors: [Flavor]) -> Bool {
  for k in 1..colors.size {
    if not lies_inside(cloud, colors[k - 1], colors[k]) { return false }
  }

  true
}

fn lies_inside(cloud: Cloud, inner: Flavor, outer: Flavor) -> Bool {
  pairs = cloud.piles.sum(pile => count_in(pile, inner) * count_in(pile, outer))
  pairs > 0 and cloud.piles.sum(pile => pairs_in_order(pile, inner, outer)) * 4 >= pairs * 3
}

// The pairs of wisps in which the inner color is underneath.
fn pairs_in_order(pile: Pile, inner: Flavor, outer: Flavor) -> Int {
  var below = 0, pairs = 0
  for wisp in pile.wisps {
    if wisp.flavor == outer { pairs += below }
    if wisp.flavor == inner { below += 1 }
  }

  pairs
}

fn is_marbled(cloud: Cloud) -> Bool {
  stacked = cloud.piles.sum(pile => max(pile.wisps.size - 1, 0))
  stacked > 0 and cloud.piles.sum(changes_in) * 3 >= stacked
}

// The wisps that lie directly on one of another color.
fn changes_in(pile: Pile) -> Int {
  var changes = 0
  for k in 1..pile.wisps.size {
    if pile.wisps[k].flavor != pile.wisps[k - 1].flavor { changes += 1 }
  }

  changes
}

// How a buyer's verdict ends.
pub fn Score.words(self) -> Text {
  coins = @coins().with_noun("coin", "coins")
  missed = Point.all.filter(point => not @meets(point)).map(point => point.name)
  if missed.is_empty() { "{coins}!" } else { "{coins}. Missed: {missed.join(", ")}." }
}
