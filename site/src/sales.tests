// These tests sell clouds in a whole game, with only a visitor's controls and no page.
import ./game { Command, Game }
import ./games {
  circle, fill_order, fresh_game, game_at_customer, let_go, make, pass, pour_for, score_of, serve,
  wait_for_order, weight, wind_to,
}
import ./report { last_verdict, report_on }
import ./rules/heat
import ./rules/order { first_orders }
import ./world { Hand }

test "a refused cloud stands on the counter, and the same customer waits on" {
  set_time_limit(2m)
  var game = game_at_customer(2)
  make(edit game, first_orders[3])
  (cloud, served, waited) =
    (copy game.world.sugar.cloud, game.world.sugar.served, game.evening.waited)
  expect serve(edit game).ends_with("cm across. A dainty puff.")
  expect game.world.stand.exhibits.map(exhibit => exhibit.treat.cloud) == [cloud]
    and game.buyers.is_empty()
  expect game.world.sugar.served == served + cloud.milligrams and game.evening.till() == 5

  pass(edit game, 60)
  expect game.evening.order() == first_orders[1] and game.evening.waited == waited + 60
}

test "a cloud that's too heavy can be pinched down off the clock, and sold open, just once" {
  set_time_limit(2m)
  var game = game_at_customer(2)
  pour_for(edit game, first_orders[1])
  game.obey(:act(:pour(:mint)))
  wind_to(edit game, 5300)
  expect score_of(game).words() == "4 coins. Missed: weight."

  waited = game.evening.waited
  let_go(edit game)
  game.obey(:act(:tear_open))
  pass(edit game, 3600)
  while weight(game) > 5000 {
    game.obey(:move_hand(Hand { at: game.world.stick.at, is_pressed: true }))
    pass(edit game, 2)
    let_go(edit game)
    pass(edit game, 2)
  }

  expect game.evening.waited == waited and score_of(game).coins() == 5
  (bitten, served) = (copy game.world.sugar.cloud, game.world.sugar.served)
  expect serve(edit game).ends_with(" 5 coins!")
  game.obey(:act(:serve))
  expect game.evening.payments == [5, 5] and game.world.sugar.served == served + bitten.milligrams

  expect game.buyers[0].treat.book is not none
  pass(edit game, 60)
  expect game.buyers.map(buyer => (buyer.treat.cloud, buyer.treat.book)) == [(bitten, none)]
  expect game.world.stand.count == 0 and weight(game) == 0
}

test "a perfect cloud earns 5 coins at exactly 30 seconds, and the help and a question take none" {
  set_time_limit(2m)
  var game = fresh_game()
  circle(edit game, 480)
  let_go(edit game)
  game.obey(:show_help(true))
  pass(edit game, 3600)
  game.obey(:show_help(false))
  game.obey(:request(:start_afresh))
  pass(edit game, 3600)
  game.obey(:answer(false))
  pass(edit game, 1800 - 480)

  late_by = each(0, 1, 36_000)
  pass(edit game, late_by)
  expect serve(edit game)
    .ends_with(if late_by == 0 { " 5 coins!" } else { " 4 coins. Missed: time." })
}

test "the clock goes on once the halves have met" {
  var game = fresh_game()
  circle(edit game, 240)
  game.obey(:act(:tear_open))
  pass(edit game, 120)
  game.obey(:act(:close))
  while game.world.parts().size == 2 { pass(edit game, 1) }
  expect game.evening.waited == 240
  pass(edit game, 10)
  expect game.evening.waited == 250
}

test "the vendor's clouds go on the counter, and take none of the first customer's time" {
  set_time_limit(2m)
  var game = Game.new(1)
  while game.world.stand.count < 2 { game.advance(0.1) }
  game.obey(:next_evening)
  expect game.world.stand.exhibits.size == 2 and game.evening.till() == 0
  expect game.evening.order() == first_orders[0] and game.evening.waited == 0
  expect game.evening.since_refusal is none and game.vendor is not none

  game.obey(:request(:start_afresh))
  expect game.question is none and game.world.stand.count == 0
}

test "the vendor doesn't sell even a cloud that's in the customer's colors" {
  set_time_limit(2m)
  var game = game_at_customer(4)
  while not game.world.sugar.cloud.is_full() {
    if game.world.sugar.cup.size < 3000 { game.obey(:act(:pour(:mint))) }
    circle(edit game, 10)
  }

  expect score_of(game).coins() > 0
  game.obey(:request(:call_vendor))
  game.obey(:answer(true))
  while game.world.stand.count == 0 { game.advance(0.1) }
  expect game.evening.payments == [5, 5, 5]
    and not (last_verdict(game) else "coin").contains("coin")
}

test "a cloud that's served between customers goes on the counter, and its verdict has no coins" {
  var game = fresh_game()
  wind_to(edit game, 500)
  expect serve(edit game).ends_with(" 4 coins. Missed: weight.")
  wind_to(edit game, 400)
  expect game.evening.order() is none and game.buyers.size == 1
  expect serve(edit game).ends_with("A dainty puff.")
  expect game.world.stand.count == 1 and game.evening.payments == [4]
}

test "a gentle hand earns 25 of 25, which stays the best through later evenings" {
  set_time_limit(3m)
  var game = fresh_game()
  for _ in 0..5 { expect fill_order(edit game).ends_with(" 5 coins!") }
  expect game.evening.is_closed() and game.evening.till() == 25 and game.evening.best == 25

  game.obey(:act(:pour(:cherry)))
  wind_to(edit game, 500)
  _ = serve(edit game)
  expect game.world.stand.count == 1 and game.evening.till() == 25

  wind_to(edit game, 400)
  (tally, cloud) = (game.world.sugar.tally(), copy game.world.sugar.cloud)
  game.obey(:next_evening)
  expect game.world.sugar.tally() == tally and game.world.sugar.cloud == cloud
  expect game.evening.till() == 0 and game.evening.customer() == 5

  // That cloud is cleared off the stick before the next order shows.
  _ = serve(edit game)
  make(edit game, wait_for_order(edit game))
  let_go(edit game)
  pass(edit game, 1800)
  expect serve(edit game).ends_with(" 4 coins. Missed: time.")
  game.obey(:request(:start_afresh))
  expect game.question?.coins_lost == 4
  game.obey(:answer(false))
  expect game.evening.till() == 4

  game.obey(:request(:start_afresh))
  game.obey(:answer(true))
  expect game.evening.till() == 0 and wait_for_order(edit game) == first_orders[0]
  pass(edit game, 1801)
  for _ in 0..5 { _ = fill_order(edit game) }
  expect game.evening.is_closed() and game.evening.till() < 25 and game.evening.best == 25
}

// Whatever a visitor might do next. A scoop is of the first color in the order that shows.
// A hand is only moved by twirling and letting go, since a generated place may not be a number.
// A twirl closes the help and sets a good heat first, so that there's usually a cloud to sell.
type Choice = give(Command) | scoop | twirl(steps: u8)

test "whatever a visitor does, the till has just what the verdicts said, and the sugar adds up" (
  choices: [Choice; 32],
) {
  set_time_limit(4m)
  var game = fresh_game(), till = 0, buyers = 0
  wind_to(edit game, 500)
  for choice in choices[..] + [Choice.give(:answer(false)), :give(:act(:serve))] {
    before = game.world.sugar.tally()
    (on_counter, question) = (game.world.stand.count, game.question)
    match choice {
      :give(:move_hand(_)) => let_go(edit game)
      :give(command) => game.obey(command)
      :scoop => game.obey(:act(:pour(game.evening.order()?.colors[0] else :grape)))
      :twirl(steps) => {
        for command in [Command.show_help(false), :set_dial(heat.ideal)] { game.obey(command) }
        circle(edit game, steps)
      }
    }

    after = game.world.sugar.tally()
    if choice is :give(:answer(true)) and question?.request is some(:start_afresh) {
      expect question?.coins_lost == till
      (till, buyers) = (0, 0)
    } else if after.served > before.served and game.world.stand.count == on_counter {
      verdict = last_verdict(game) else panic("no verdict")
      till += (verdict.cut_text(" coin").0.cut_last(' ').1 else "").to_int() else panic("{verdict}")
      buyers += 1
      expect after.served == before.served + before.cloud and after.cloud == 0
    }

    trade = report_on(game).trade
    expect trade.till == till and trade.customer == buyers + 1
    expect after.cup + after.air + after.bowl + after.cloud + after.served == after.poured
  }
}
