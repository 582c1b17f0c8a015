test "the first evening's orders are the ticket's" {
  expect first_wishes.map(wish => wish.words()) == [
    "Cherry, 2 to 3 g.",
    "Lemon inside mint, 4 to 5 g.",
    "Blueberry and grape, marbled, 4 to 5 g.",
    "Mint, 4 to 5 g.",
    "Cherry inside lemon inside blueberry, 7 to 8 g.",
  ]
}

fn shape_of(wish: Wish) -> (Int, Int, Bool) {
  (wish.grams, wish.colors.size, wish.pattern is :marbled)
}

test "a later evening has the same five shapes, and no color twice in one order" (seed: Int) {
  var dice = random.new(seed)
  wishes = later_wishes(edit dice)
  expect wishes.map(shape_of).sorted() == first_wishes.map(shape_of).sorted()
  for wish in wishes { expect Set.of(wish.colors).size == wish.colors.size }
}

test "over many evenings, each shape and each color comes first" {
  var dice = random.new(1)
  firsts = List.filled_by(100, _ => later_wishes(edit dice)[0])
  expect Set.of(firsts.map(shape_of)).size == 5
  expect Set.of(firsts.filter(wish => wish.grams == 2).map(wish => wish.colors[0])).size == 5
}
