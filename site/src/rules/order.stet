// What a customer orders.
import random { Rng }
import ./flavor { Flavor }

pub type Pattern = layered | marbled

// Layers are listed from the inside out, and a plain cloud has just one. The cloud should weigh
// from `grams` to one more.
pub data Order { colors: List<Flavor>, pattern: Pattern = :layered, grams: Size }

pub const customers = 5

pub const first_orders: List<Order> = [
  Order { colors: [:cherry], grams: 2 },
  Order { colors: [:lemon, :mint], grams: 4 },
  Order { colors: [:blueberry, :grape], pattern: :marbled, grams: 4 },
  Order { colors: [:mint], grams: 4 },
  Order { colors: [:cherry, :lemon, :blueberry], grams: 7 },
]

// A later evening has the same orders, shuffled and in new colors.
pub fn later_orders(edit dice: Rng) -> List<Order> {
  claim result.size == customers

  var orders = first_orders
  dice.shuffle(edit orders)
  for edit order in orders { order.colors = dice.sample(Flavor.all, order.colors.size) }
  orders
}

pub fn Order.words(self) -> Text {
  names = List.filled_by(@colors.size, k => if k == 0 { @colors[k].label } else { @colors[k].name })
  cloud = match @pattern {
    :layered => names.join(" inside ")
    :marbled => "{names.join(" and ")}, marbled"
  }

  "{cloud}, {@grams} to {@grams + 1} g."
}
