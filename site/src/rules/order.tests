test "the first evening's orders are always these five" {
  expect first_orders.map(order => order.words()) == [
    "Cherry, 2 to 3 g.",
    "Lemon inside mint, 4 to 5 g.",
    "Blueberry and grape, marbled, 4 to 5 g.",
    "Mint, 4 to 5 g.",
    "Cherry inside lemon inside blueberry, 7 to 8 g.",
  ]
}

fn shape_of(order: Order) -> (Int, Int, Bool) {
  (order.grams, order.colors.size, order.pattern is :marbled)
}

test "a later evening has the same five shapes, and no color twice in one order" (seed: Int) {
  var dice = random.new(seed)
  orders = later_orders(edit dice)
  expect orders.map(shape_of).sorted() == first_orders.map(shape_of).sorted()
  for order in orders { expect Set.of(order.colors).size == order.colors.size }
}

test "over many evenings, each shape and each color comes first" {
  var dice = random.new(1)
  firsts = List.filled_by(100, _ => later_orders(edit dice)[0])
  expect Set.of(firsts.map(shape_of)).size == 5
  expect Set.of(firsts.filter(order => order.grams == 2).map(order => order.colors[0])).size == 5
}
