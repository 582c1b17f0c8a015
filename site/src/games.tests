// Helpers for the tests that play a whole game, with only a visitor's controls and no page.
import shading { direction }
import ./game { Game }
import ./report { last_verdict }
import ./rules/machine { flatten }
import ./rules/order { Order }
import ./rules/score { Score }
import ./world { Hand }

pub fn pass(edit game: Game, steps: Int) {
  for _ in 0..steps { game.advance(1.0 / 60.0) }
}

// The hand goes gently round the bowl.
pub fn circle(edit game: Game, steps: Int, radius: F32 = 34) {
  for _ in 0..steps {
    at = flatten(direction(game.world.time() * -0.4) * radius)
    game.obey(:move_hand(Hand { at, is_pressed: true }))
    pass(edit game, 1)
  }
}

pub fn let_go(edit game: Game) { game.obey(:move_hand(Hand { at: game.world.hand.at })) }

pub fn weight(game: Game) -> Int { game.world.sugar.tally().cloud }

pub fn wind_to(edit game: Game, milligrams: Int) {
  for _ in 0..3600 {
    if weight(game) >= milligrams { return }
    circle(edit game, 1)
  }

  panic("the cloud has stopped at {weight(game)} mg")
}

pub fn wait_for_order(edit game: Game) -> Order {
  for _ in 0..180 {
    if game.evening.order() is some(order) { return order }
    pass(edit game, 1)
  }

  panic("no order has appeared in three seconds")
}

// The first order has just appeared, and there's a scoop of cherry in the cup.
pub fn fresh_game() -> Game {
  var game = Game.new(1)
  game.obey(:request(:start_afresh))
  _ = wait_for_order(edit game)
  game
}

pub fn score_of(game: Game) -> Score {
  game.evening.score_for(game.world.sugar.cloud) else panic("no order shows")
}

pub fn serve(edit game: Game) -> Text {
  game.obey(:act(:serve))
  last_verdict(game) else panic("nothing was served")
}

// Each scoop goes in two seconds after the last, unless they're to be marbled.
pub fn pour_for(edit game: Game, order: Order) {
  scoops = if order.colors.size == 1 { order.colors.repeat(order.grams / 2) } else { order.colors }
  for flavor in scoops {
    game.obey(:act(:pour(flavor)))
    if order.pattern is :layered { circle(edit game, 120) }
  }
}

// Winds nearly as much as is wanted, or all that there is, so that little is left for the next.
pub fn make(edit game: Game, order: Order) {
  if game.world.sugar.cup.size < 2000 { pour_for(edit game, order) }
  wind_to(edit game, order.grams * 1000)
  while weight(game) < order.grams * 1000 + 900 and game.world.sugar.tally().air > 0 {
    circle(edit game, 1)
  }
}

pub fn fill_order(edit game: Game) -> Text {
  make(edit game, wait_for_order(edit game))
  serve(edit game)
}

pub fn game_at_customer(number: Int) -> Game {
  var game = fresh_game()
  for _ in 1..number { _ = fill_order(edit game) }
  _ = wait_for_order(edit game)
  game
}
