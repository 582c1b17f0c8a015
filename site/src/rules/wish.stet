// What a customer orders. It's called a wish here, since an order is what the world is told to do.
import random { Rng }
import ./flavor { Flavor }

pub type Pattern = layered | marbled

// Layers are listed from the inside out, and a plain cloud has just one. The cloud should weigh
// from `grams` to one more.
pub data Wish { colors: List<Flavor>, pattern: Pattern = :layered, grams: Size }

pub const customers = 5

pub const first_wishes: List<Wish> = [
  Wish { colors: [:cherry], grams: 2 },
  Wish { colors: [:lemon, :mint], grams: 4 },
  Wish { colors: [:blueberry, :grape], pattern: :marbled, grams: 4 },
  Wish { colors: [:mint], grams: 4 },
  Wish { colors: [:cherry, :lemon, :blueberry], grams: 7 },
]

// A later evening has the same wishes, shuffled and in new colors.
pub fn later_wishes(edit dice: Rng) -> List<Wish> {
  claim result.size == customers

  var wishes = first_wishes
  dice.shuffle(edit wishes)
  for edit wish in wishes { wish.colors = dice.sample(Flavor.all, wish.colors.size) }
  wishes
}

pub fn Wish.words(self) -> Text {
  names = List.filled_by(@colors.size, k => if k == 0 { @colors[k].label } else { @colors[k].name })
  cloud = match @pattern {
    :layered => names.join(" inside ")
    :marbled => "{names.join(" and ")}, marbled"
  }

  "{cloud}, {@grams} to {@grams + 1} g."
}
