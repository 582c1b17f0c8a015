import ./cloud { Loft }
import ./helpers { piled_cloud, spelled, spelled_cloud, weighed_cloud }
import ./order { first_orders }

const late = time_allowed + 1

// Customers are numbered from 1.
fn said_by(customer: Int, cloud: Cloud, waited: Int = 0) -> Text {
  score = judge(cloud, first_orders[customer - 1], waited)
  if score.coins() == 0 { "refused" } else { score.words() }
}

test "the first customer's range includes its ends, to the milligram" {
  for (milligrams, words) in [
    (1999, "4 coins. Missed: weight."),
    (2000, "5 coins!"),
    (3000, "5 coins!"),
    (3001, "4 coins. Missed: weight."),
  ] {
    expect said_by(1, weighed_cloud([(:cherry, milligrams)])) == words
  }

  expect said_by(1, weighed_cloud([(:cherry, 3001)], loft: 20), waited: late)
    == "2 coins. Missed: weight, airiness, time."
}

test "a fifth of a cloud may be in other colors, and no more" {
  expect said_by(1, weighed_cloud([(:cherry, 2000), (:mint, 500)])) == "5 coins!"
  expect said_by(1, weighed_cloud([(:cherry, 1999), (:mint, 501)])) == "refused"
}

test "each ordered color has to be a tenth of the cloud" {
  expect said_by(2, weighed_cloud([(:lemon, 450), (:mint, 4050)])) == "5 coins!"
  expect said_by(2, weighed_cloud([(:lemon, 449), (:mint, 4051)])) == "refused"
  expect said_by(each(1..=5), Cloud()) == "refused"
}

test "the second customer wants lemon underneath in three pairs of four" {
  for (letters, words) in [
    ("LLLLLMMMMM", "5 coins!"),
    ("LMMMMMMMMM", "5 coins!"),
    ("LMMMMLMMMM", "5 coins!"),
    ("LMMMMMLMMM", "4 coins. Missed: pattern."),
    ("MMMMMLLLLL", "4 coins. Missed: pattern."),
    ("MMMMMMMMMM", "refused"),
  ] {
    expect said_by(2, spelled_cloud(letters)) == words
  }

  dense = piled_cloud(40, _ => spelled("MMMMMMLLLLLL"))
  expect dense.milligrams == 5184
  expect said_by(2, dense, waited: late) == "1 coin. Missed: pattern, weight, airiness, time."
}

test "colors that lie side by side are neither layered nor marbled" {
  halves = piled_cloud(50, id => spelled(if id < 216 { "L" } else { "M" }).repeat(10))
  expect said_by(2, halves) == "4 coins. Missed: pattern."
  one_deep = piled_cloud(50, id => spelled(if id % 2 == 0 { "B" } else { "G" }))
  expect said_by(3, one_deep) == "3 coins. Missed: pattern, weight."
}

test "the third customer wants a change of color in one wisp of three" {
  expect said_by(3, spelled_cloud("BBBGGGBBGG")) == "5 coins!"
  expect said_by(3, spelled_cloud("BBBGGGGBBB")) == "4 coins. Missed: pattern."
}

test "each of the fifth customer's layers has to lie inside the next" {
  expect said_by(5, spelled_cloud("CCCCCCLLLLLLBBBBBB")) == "5 coins!"
  for letters in ["LLLLLLCCCCCCBBBBBB", "CCCCCCBBBBBBLLLLLL"] {
    expect said_by(5, spelled_cloud(letters)) == "4 coins. Missed: pattern."
  }
}

test "a cloud is in time at exactly 30 seconds, and late from then on" {
  cloud = weighed_cloud([(:cherry, 2500)])
  expect said_by(1, cloud, waited: 1800) == "5 coins!"
  expect said_by(1, cloud, waited: each(1801, 37_800)) == "4 coins. Missed: time."
}

// This goes by README.md's words, and looks at every wisp and every pair.
fn plain_score(piles: [List<Flavor>], loft: Int, order: Order, waited: Int) -> Score {
  wisps = piles.flat_map(pile => pile)
  var pattern = true
  if order.pattern is :marbled {
    differs =
      piles.flat_map(pile => List.filled_by(max(pile.size - 1, 0), k => pile[k] != pile[k + 1]))
    pattern = not differs.is_empty() and 3 * differs.count(it => it) >= differs.size
  } else {
    for k, outer in order.colors[1..] {
      var right = 0, all = 0
      for pile in piles {
        for i, a in pile {
          for j, b in pile {
            if a == order.colors[k] and b == outer { (right, all) = (right + Int(i < j), all + 1) }
          }
        }
      }

      if all == 0 or 4 * right < 3 * all { pattern = false }
    }
  }

  Score {
    colors: not wisps.is_empty()
      and order.colors.all(color => 10 * wisps.count(wisp => wisp == color) >= wisps.size)
      and 5 * wisps.count(wisp => not order.colors.has(wisp)) <= wisps.size,
    pattern,
    weight: wisps.size >= order.grams * 1000 and wisps.size <= order.grams * 1000 + 1000,
    airiness: not wisps.is_empty() and loft >= 45,
    time: waited <= 1800,
  }
}

// Each run of wisps is in one of the order's colors, or now and then in any other.
type Length = Int where 0 <= it <= 6
data Run { length: Length, pick: u8 }

test "a customer's score agrees with a plain model, for clouds with three kinds of pile" (
  kinds: [[Run; 4]; 3],
  loft: Loft,
  waited: u16,
) {
  set_time_limit(2m)
  for order in first_orders {
    choices = order.colors.repeat(6) + Flavor.all
    spellings =
      kinds.map(runs => runs.flat_map(run => [choices[run.pick % choices.size]].repeat(run.length)))
    piles = List.filled_by(432, id => spellings[id % 3])
    expect judge(piled_cloud(loft, id => piles[id]), order, waited)
      == plain_score(piles, loft, order, waited)
  }
}

// The page judges the cloud ten times a second.
test "the heaviest cloud that a stick can hold is judged like any other" {
  set_time_limit(2m)
  layers = first_orders[4].colors.flat_map(flavor => [flavor].repeat(54))
  cloud = piled_cloud(14, _ => layers)
  expect cloud.milligrams == 69_984
  for _ in 0..100 {
    expect said_by(5, cloud) == "3 coins. Missed: weight, airiness."
  }
}
