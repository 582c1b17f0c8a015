// These tests sell clouds in a whole game, with only a visitor's controls and no page.
import math { tau }
import shading { direction }
import ./game { Command, Game }
import ./report { last_verdict, report_on }
import ./rules/flavor { Flavor }
import ./rules/machine { flatten, step_seconds }
import ./rules/score { Score }
import ./rules/sugar { Tally }
import ./rules/wish { Wish, first_wishes }
import ./world { Hand }

fn pass(edit game: Game, steps: Int) {
  for _ in 0..steps { game.advance(1.0 / 60.0) }
}

// The hand goes gently round the bowl.
fn circle(edit game: Game, steps: Int, radius: F32 = 34) {
  for _ in 0..steps {
    at = flatten(direction(game.world.time() * -0.4) * radius)
    game.move_hand(Hand { at, is_pressed: true })
    pass(edit game, 1)
  }
}

fn let_go(edit game: Game) { game.move_hand(Hand { at: game.world.hand.at }) }

fn weight(game: Game) -> Int { game.world.sugar.tally().cloud }

fn wind_to(edit game: Game, milligrams: Int) {
  for _ in 0..3600 {
    if weight(game) >= milligrams { return }
    circle(edit game, 1)
  }

  panic("the cloud has stopped at {weight(game)} mg")
}

fn wait_for_order(edit game: Game) -> Wish {
  for _ in 0..180 {
    if game.evening.wish() is some(wish) { return wish }
    pass(edit game, 1)
  }

  panic("no order has appeared in three seconds")
}

// The first order has just appeared, and there's a scoop of cherry in the cup.
fn fresh_game() -> Game {
  var game = Game.new(1)
  game.obey(:request(:start_afresh))
  _ = wait_for_order(edit game)
  game
}

fn score_of(game: Game) -> Score {
  game.evening.score_for(game.world.sugar.cloud) else panic("no order shows")
}

fn serve(edit game: Game) -> Text {
  game.obey(:order(:serve))
  last_verdict(game) else panic("nothing was served")
}

// Each scoop goes in two seconds after the last, unless they're to be marbled.
fn pour_for(edit game: Game, wish: Wish) {
  scoops = if wish.colors.size == 1 { wish.colors.repeat(wish.grams / 2) } else { wish.colors }
  for flavor in scoops {
    game.obey(:order(:pour(flavor)))
    if wish.pattern is :layered { circle(edit game, 120) }
  }
}

// Winds nearly as much as is wanted, or all that there is, so that little is left for the next.
fn make(edit game: Game, wish: Wish) {
  if game.world.sugar.cup.size < 2000 { pour_for(edit game, wish) }
  wind_to(edit game, wish.grams * 1000)
  while weight(game) < wish.grams * 1000 + 900 and game.world.sugar.tally().air > 0 {
    circle(edit game, 1)
  }
}

fn fill_order(edit game: Game) -> Text {
  make(edit game, wait_for_order(edit game))
  serve(edit game)
}

fn game_at_customer(number: Int) -> Game {
  var game = fresh_game()
  for _ in 1..number { _ = fill_order(edit game) }
  _ = wait_for_order(edit game)
  game
}

test "a refused cloud stands on the counter, and the same customer waits on" {
  set_time_limit(2m)
  var game = game_at_customer(2)
  make(edit game, first_wishes[3])
  (cloud, served, waited) =
    (copy game.world.sugar.cloud, game.world.sugar.served, game.evening.waited)
  expect serve(edit game).ends_with("cm across. A dainty puff.")
  expect game.world.stand.treats.map(treat => treat.cloud) == [cloud] and game.buyers.is_empty()
  expect game.world.sugar.served == served + cloud.milligrams and game.evening.till() == 5

  pass(edit game, 60)
  expect game.evening.wish() == first_wishes[1] and game.evening.waited == waited + 60
}

test "two jars at once get the marbling's tick by 4 g, and two seconds apart they don't" {
  set_time_limit(2m)
  var game = game_at_customer(3)
  gap = each(0, 120)
  game.obey(:order(:pour(:blueberry)))
  circle(edit game, gap)
  game.obey(:order(:pour(:grape)))
  wind_to(edit game, 4000)
  expect score_of(game).colors and score_of(game).pattern == (gap == 0)
}

test "a cloud that's too heavy can be pinched down off the clock, and sold open, just once" {
  set_time_limit(2m)
  var game = game_at_customer(2)
  pour_for(edit game, first_wishes[1])
  game.obey(:order(:pour(:mint)))
  wind_to(edit game, 5300)
  expect score_of(game).words() == "4 coins. Missed: weight."

  waited = game.evening.waited
  let_go(edit game)
  game.obey(:order(:tear_open))
  pass(edit game, 3600)
  while weight(game) > 5000 {
    game.move_hand(Hand { at: game.world.stick.at, is_pressed: true })
    pass(edit game, 2)
    let_go(edit game)
    pass(edit game, 2)
  }

  expect game.evening.waited == waited and score_of(game).coins() == 5
  (bitten, served) = (copy game.world.sugar.cloud, game.world.sugar.served)
  expect serve(edit game).ends_with(" 5 coins!")
  game.obey(:order(:serve))
  expect game.evening.payments == [5, 5] and game.world.sugar.served == served + bitten.milligrams

  expect game.buyers[0].treat.book is not none
  pass(edit game, 60)
  expect game.buyers.map(buyer => (buyer.treat.cloud, buyer.treat.book)) == [(bitten, none)]
  expect game.world.stand.count == 0 and weight(game) == 0
}

test "a perfect cloud earns 5 coins at exactly 30 seconds, and the help and a question take none" {
  set_time_limit(2m)
  var game = fresh_game()
  circle(edit game, 480)
  let_go(edit game)
  game.shows_help = true
  pass(edit game, 3600)
  game.shows_help = false
  game.obey(:request(:start_afresh))
  pass(edit game, 3600)
  game.obey(:answer(false))
  pass(edit game, 1800 - 480)

  late_by = each(0, 1, 36_000)
  pass(edit game, late_by)
  expect serve(edit game)
    .ends_with(if late_by == 0 { " 5 coins!" } else { " 4 coins. Missed: time." })
}

test "the clock goes on once the halves have met" {
  var game = fresh_game()
  circle(edit game, 240)
  game.obey(:order(:tear_open))
  pass(edit game, 120)
  game.obey(:order(:close))
  while game.world.parts().size == 2 { pass(edit game, 1) }
  expect game.evening.waited == 240
  pass(edit game, 10)
  expect game.evening.waited == 250
}

test "the vendor's clouds go on the counter, and take none of the first customer's time" {
  set_time_limit(2m)
  var game = Game.new(1)
  while game.world.stand.count < 2 { game.advance(0.1) }
  game.obey(:next_evening)
  expect game.world.stand.treats.size == 2 and game.evening.till() == 0
  expect game.evening.wish() == first_wishes[0] and game.evening.waited == 0
  expect game.evening.since_refusal is none and game.vendor is not none

  game.obey(:request(:start_afresh))
  expect game.question is none and game.world.stand.count == 0
}

test "the vendor doesn't sell even a cloud that's in the customer's colors" {
  set_time_limit(2m)
  var game = game_at_customer(4)
  while not game.world.sugar.cloud.is_full() {
    if game.world.sugar.cup.size < 3000 { game.obey(:order(:pour(:mint))) }
    circle(edit game, 10)
  }

  expect score_of(game).coins() > 0
  game.obey(:request(:call_vendor))
  game.obey(:answer(true))
  while game.world.stand.count == 0 { game.advance(0.1) }
  expect game.evening.payments == [5, 5, 5]
    and not (last_verdict(game) else "coin").contains("coin")
}

test "a cloud that's served between customers goes on the counter, and its verdict has no coins" {
  var game = fresh_game()
  wind_to(edit game, 500)
  expect serve(edit game).ends_with(" 4 coins. Missed: weight.")
  wind_to(edit game, 400)
  expect game.evening.wish() is none and game.buyers.size == 1
  expect serve(edit game).ends_with("A dainty puff.")
  expect game.world.stand.count == 1 and game.evening.payments == [4]
}

test "a gentle hand earns 25 of 25, which stays the best through later evenings" {
  set_time_limit(3m)
  var game = fresh_game()
  for _ in 0..5 { expect fill_order(edit game).ends_with(" 5 coins!") }
  expect game.evening.is_closed() and game.evening.till() == 25 and game.evening.best == 25

  game.obey(:order(:pour(:cherry)))
  wind_to(edit game, 500)
  _ = serve(edit game)
  expect game.world.stand.count == 1 and game.evening.till() == 25

  wind_to(edit game, 400)
  (tally, cloud) = (game.world.sugar.tally(), copy game.world.sugar.cloud)
  game.obey(:next_evening)
  expect game.world.sugar.tally() == tally and game.world.sugar.cloud == cloud
  expect game.evening.till() == 0 and game.evening.customer() == 5

  // That cloud is cleared off the stick before the next order shows.
  _ = serve(edit game)
  make(edit game, wait_for_order(edit game))
  let_go(edit game)
  pass(edit game, 1800)
  expect serve(edit game).ends_with(" 4 coins. Missed: time.")
  game.obey(:request(:start_afresh))
  expect game.question?.coins_lost == 4
  game.obey(:answer(false))
  expect game.evening.till() == 4

  game.obey(:request(:start_afresh))
  game.obey(:answer(true))
  expect game.evening.till() == 0 and wait_for_order(edit game) == first_wishes[0]
  pass(edit game, 1801)
  for _ in 0..5 { _ = fill_order(edit game) }
  expect game.evening.is_closed() and game.evening.till() < 25 and game.evening.best == 25
}

fn wipe(edit game: Game) { game.obey(:request(:wipe_down)) }

fn is_all(flavor: Flavor, game: Game) -> Bool {
  game.world.sugar.cloud.piles.all(pile => pile.wisps.all(wisp => wisp.flavor == flavor))
}

test "after a wipe there's nothing left to catch, and a second one changes no figure" {
  var game = Game.new(1)
  game.obey(:request(:start_afresh))
  pass(edit game, 300)
  wipe(edit game)
  wiped = Tally { bowl: 3000, poured: 3000 }
  expect game.world.sugar.tally() == wiped and game.world.sugar.bowl.glaze == [3000, 0, 0, 0, 0]

  for step in 0..600 {
    at = flatten(direction(F32(step) / 30) * (12 + F32(step) / 13))
    game.move_hand(Hand { at, is_pressed: true })
    pass(edit game, 1)
    expect game.world.sugar.tally() == wiped
  }

  wipe(edit game)
  expect game.world.sugar.tally() == wiped
}

test "a wipe takes the stick from the vendor, and leaves the next order and its clock alone" {
  var game = Game.new(1)
  pass(edit game, 180)
  expect game.world.jars.filter(jar => jar.is_flowing).map(jar => jar.flavor) == [Flavor.lemon]
  poured = game.world.sugar.poured
  wipe(edit game)
  pass(edit game, 120)
  expect game.vendor is none and game.world.sugar.tally() == Tally { bowl: poured, poured }
  expect game.world.stand.count == 0 and game.last_served() is none

  game.obey(:order(:pour(:cherry)))
  wind_to(edit game, 2001)
  expect is_all(:cherry, game) and serve(edit game).ends_with(" 5 coins!")

  // What's left of the cherry is lying by the wall.
  served = game.world.sugar.served
  while weight(game) < 100 and game.evening.waited < 300 { circle(edit game, 1, radius: 50) }
  let_go(edit game)
  while game.evening.waited < 300 { pass(edit game, 1) }
  expect report_on(game).trade.progress?.seconds_left == 25 and 100 <= weight(game) < 400
  wipe(edit game)
  expect weight(game) == 0 and game.world.sugar.served == served and game.evening.till() == 5
  pass(edit game, 300)
  expect game.evening.wish() == first_wishes[1]
  expect report_on(game).trade.progress?.seconds_left == 20
}

test "a wipe stops a jar that's pouring or on its way, and it can pour again" {
  var game = fresh_game()
  wipe(edit game)
  game.obey(:order(:pour(:grape)))
  while game.world.sugar.poured < 4200 { pass(edit game, 1) }
  wipe(edit game)
  pass(edit game, 120)
  expect game.world.jars.all(jar => jar.step == 0)
  expect game.world.sugar.tally() == Tally { bowl: 4200, poured: 4200 }

  game.obey(:order(:pour(:grape)))
  pass(edit game, 120)
  expect game.world.sugar.poured == 7200
  game.obey(:order(:pour(:mint)))
  pass(edit game, each(0, 1, 30))
  wipe(edit game)
  pass(edit game, 120)
  expect game.world.sugar.tally() == Tally { bowl: 7200, poured: 7200 }
}

test "a wipe empties a full cup that's too cold to spin, and leaves the heat alone" {
  var game = fresh_game()
  game.set_dial(140)
  pass(edit game, 180)
  for flavor in [Flavor.cherry, :lemon, :blueberry, :grape] { game.obey(:order(:pour(flavor))) }
  pass(edit game, 120)
  expect game.world.sugar.cup.size == 12_000
  wipe(edit game)
  expect game.world.sugar.cup.is_empty() and (game.world.dial, game.world.degrees) == (140, 140)

  game.obey(:order(:pour(:mint)))
  pass(edit game, 120)
  expect game.world.sugar.cup.size == 3000
  game.set_dial(182)
  while not game.world.sugar.cup.is_empty() { circle(edit game, 1) }
  strands = game.world.sugar.air.strands + game.world.sugar.bowl.litter
  expect weight(game) > 1000 and is_all(:mint, game)
  expect strands.all(strand => strand.specks.all(speck => speck.flavor == :mint))
}

test "the visitor's cloud is only wiped after a yes, which costs no coins and no servings" {
  set_time_limit(2m)
  var game = game_at_customer(2)
  make(edit game, first_wishes[3])
  _ = serve(edit game)
  game.obey(:order(:pour(:grape)))
  wind_to(edit game, 1000)
  before = copy game
  wipe(edit game)
  expect game.question is not none
  game.obey(:answer(false))
  expect game.world.sugar.tally() == before.world.sugar.tally()

  wipe(edit game)
  game.obey(:answer(true))
  (served, poured) = (before.world.sugar.served, before.world.sugar.poured)
  expect game.world.sugar.tally() == Tally { bowl: poured - served, served, poured }
  expect game.evening.till() == 5 and game.evening.waited == before.evening.waited
  expect game.world.stand.treats.size == 1 and game.world.stand == before.world.stand
}

// The hand is `radius` centimeters from the head, measured across the bowl. It begins at the angle
// `start`, moves on by `turn` in each step, and twirls from the step `from`.
fn wind_lemon_in_mint(edit game: Game, radius: F32, start: F32, turn: F32, from: Int = 0) {
  wipe(edit game)
  game.obey(:answer(true))
  game.obey(:order(:pour(:lemon)))
  for step in 0..1500 {
    if step == 120 { game.obey(:order(:pour(:mint))) }
    at = flatten(direction(start + turn * F32(step)) * radius)
    game.move_hand(Hand { at, is_pressed: step >= from })
    pass(edit game, 1)
  }
}

// Of each 100 pairs of a lemon and a mint wisp that share a pile, those with the mint underneath.
fn wrong_way_up(game: Game) -> F64 {
  var pairs = 0, wrong = 0
  for pile in game.world.sugar.cloud.piles {
    for k, outer in pile.wisps {
      unlike = pile.wisps[..k].count(inner => inner.flavor != outer.flavor)
      pairs += unlike
      if outer.flavor == :lemon { wrong += unlike }
    }
  }

  expect pairs > 1000
  100.0 * F64(wrong) / F64(pairs)
}

// The steps in which a hand goes once round the bowl.
type Lap = Int where 8 * 60 <= it <= 16 * 60
type Way = still | with_wind(Lap) | against_wind(Lap)

// The wait changes the eddies, and which threads the head makes.
test "a hand that twirls from the first pour, 25 cm out, has at most 20 pairs in 100 the wrong way up" (
  way: Way,
  start: u8,
  wait: u8,
) {
  set_time_limit(6m)
  var game = game_at_customer(2)
  pass(edit game, wait)
  wind_lemon_in_mint(edit game, 25, F32(start) / 256 * tau, match way {
    :still => 0
    :with_wind(lap) => tau / F32(lap)
    :against_wind(lap) => -tau / F32(lap)
  })

  expect wrong_way_up(game) <= 20.0
  expect game.evening.wish()?.words() == "Lemon inside mint, 4 to 5 g." and score_of(game).pattern
}

test "a late hand near the wall mixes the layers more, and may lose the tick for them" {
  set_time_limit(2m)
  var game = game_at_customer(2)
  wind_lemon_in_mint(edit game, 45, 0, -tau / 960, from: 300)
  expect wrong_way_up(game) > 25.0 and score_of(game).colors and not score_of(game).pattern
}

// Whatever a visitor might do next. A scoop is of the first color in the order that shows.
// A hand is only moved by twirling and letting go, since a generated place may not be a number.
type Act = give(Command) | scoop | twirl(steps: u8)

test "whatever a visitor does, the till has just what the verdicts said, and the sugar adds up" (
  acts: [Act; 24],
) {
  set_time_limit(4m)
  var game = fresh_game(), till = 0, buyers = 0
  wind_to(edit game, 500)
  for act in acts[..] + [Act.give(:answer(false)), :give(:order(:serve))] {
    before = game.world.sugar.tally()
    (on_counter, question) = (game.world.stand.count, game.question)
    match act {
      :give(:move_hand(_)) => let_go(edit game)
      :give(command) => game.obey(command)
      :scoop => game.obey(:order(:pour(game.evening.wish()?.colors[0] else :grape)))
      :twirl(steps) => circle(edit game, steps)
    }

    after = game.world.sugar.tally()
    if act is :give(:answer(true)) and question?.request is some(:start_afresh) {
      expect question?.coins_lost == till
      (till, buyers) = (0, 0)
    } else if after.served > before.served and game.world.stand.count == on_counter {
      verdict = last_verdict(game) else panic("no verdict")
      till += (verdict.cut_text(" coin").0.cut_last(' ').1 else "").to_int() else panic("{verdict}")
      buyers += 1
      expect after.served == before.served + before.cloud and after.cloud == 0
    }

    trade = report_on(game).trade
    expect trade.till == till and trade.customer == buyers + 1
    expect after.cup + after.air + after.bowl + after.cloud + after.served == after.poured
  }
}
