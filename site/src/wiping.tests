// These tests wipe down, first in a game and then on the page.
import shading { direction }
import test_tabs { becomes_true, css, wait }
import ./game { Game }
import ./games { circle, fresh_game, game_at_customer, let_go, make, pass, serve, weight, wind_to }
import ./report { last_verdict, report_on }
import ./rules/flavor { Flavor }
import ./rules/machine { flatten }
import ./rules/order { first_orders }
import ./rules/sugar { Tally }
import ./visits {
  click_and_wait, figures, open_page, open_stall, point_at, press_and_wait, question, wind_scoops,
}
import ./world { Hand }

fn wipe(edit game: Game) { game.obey(:request(:wipe_down)) }

fn is_all(flavor: Flavor, game: Game) -> Bool {
  game.world.sugar.cloud.piles.all(pile => pile.wisps.all(wisp => wisp.flavor == flavor))
}

test "after a wipe there's nothing left to catch, and a second one changes no figure" {
  var game = Game.new(1)
  game.obey(:request(:start_afresh))
  pass(edit game, 300)
  wipe(edit game)
  wiped = Tally { bowl: 3000, poured: 3000 }
  expect game.world.sugar.tally() == wiped and game.world.sugar.bowl.glaze == [3000, 0, 0, 0, 0]

  for step in 0..600 {
    at = flatten(direction(F32(step) / 30) * (12 + F32(step) / 13))
    game.obey(:move_hand(Hand { at, is_pressed: true }))
    pass(edit game, 1)
    expect game.world.sugar.tally() == wiped
  }

  wipe(edit game)
  expect game.world.sugar.tally() == wiped
}

test "a wipe takes the stick from the vendor, and leaves the next order and its clock alone" {
  var game = Game.new(1)
  pass(edit game, 180)
  expect game.world.jars.filter(jar => jar.is_flowing).map(jar => jar.flavor) == [Flavor.lemon]
  poured = game.world.sugar.poured
  wipe(edit game)
  pass(edit game, 120)
  expect game.vendor is none and game.world.sugar.tally() == Tally { bowl: poured, poured }
  expect game.world.stand.count == 0 and last_verdict(game) is none

  game.obey(:act(:pour(:cherry)))
  wind_to(edit game, 2001)
  expect is_all(:cherry, game) and serve(edit game).ends_with(" 5 coins!")

  // What's left of the cherry is lying by the wall.
  served = game.world.sugar.served
  while weight(game) < 100 and game.evening.waited < 300 { circle(edit game, 1, radius: 50) }
  let_go(edit game)
  while game.evening.waited < 300 { pass(edit game, 1) }
  expect report_on(game).trade.progress?.seconds_left == 25 and 100 <= weight(game) < 400
  wipe(edit game)
  expect weight(game) == 0 and game.world.sugar.served == served and game.evening.till() == 5
  pass(edit game, 300)
  expect game.evening.order() == first_orders[1]
  expect report_on(game).trade.progress?.seconds_left == 20
}

test "a wipe stops a jar that's pouring or on its way, and it can pour again" {
  var game = fresh_game()
  wipe(edit game)
  game.obey(:act(:pour(:grape)))
  while game.world.sugar.poured < 4200 { pass(edit game, 1) }
  wipe(edit game)
  pass(edit game, 120)
  expect game.world.jars.all(jar => jar.step == 0)
  expect game.world.sugar.tally() == Tally { bowl: 4200, poured: 4200 }

  game.obey(:act(:pour(:grape)))
  pass(edit game, 120)
  expect game.world.sugar.poured == 7200
  game.obey(:act(:pour(:mint)))
  pass(edit game, each(0, 1, 30))
  wipe(edit game)
  pass(edit game, 120)
  expect game.world.sugar.tally() == Tally { bowl: 7200, poured: 7200 }
}

test "a wipe empties a full cup that's too cold to spin, and leaves the heat alone" {
  var game = fresh_game()
  game.obey(:set_dial(140))
  pass(edit game, 180)
  for flavor in [Flavor.cherry, :lemon, :blueberry, :grape] { game.obey(:act(:pour(flavor))) }
  pass(edit game, 120)
  expect game.world.sugar.cup.size == 12_000
  wipe(edit game)
  expect game.world.sugar.cup.is_empty() and (game.world.dial, game.world.degrees) == (140, 140)

  game.obey(:act(:pour(:mint)))
  pass(edit game, 120)
  expect game.world.sugar.cup.size == 3000
  game.obey(:set_dial(182))
  while not game.world.sugar.cup.is_empty() { circle(edit game, 1) }
  strands = game.world.sugar.air.strands + game.world.sugar.bowl.litter
  expect weight(game) > 1000 and is_all(:mint, game)
  expect strands.all(strand => strand.specks.all(speck => speck.flavor == :mint))
}

test "the visitor's cloud is only wiped after a yes, which costs no coins and no servings" {
  set_time_limit(2m)
  var game = game_at_customer(2)
  make(edit game, first_orders[3])
  _ = serve(edit game)
  game.obey(:act(:pour(:grape)))
  wind_to(edit game, 1000)
  before = copy game
  wipe(edit game)
  expect game.question is not none
  game.obey(:answer(false))
  expect game.world.sugar.tally() == before.world.sugar.tally()

  wipe(edit game)
  game.obey(:answer(true))
  (served, poured) = (before.world.sugar.served, before.world.sugar.poured)
  expect game.world.sugar.tally() == Tally { bowl: poured - served, served, poured }
  expect game.evening.till() == 5 and game.evening.waited == before.evening.waited
  expect game.world.stand.exhibits.size == 1 and game.world.stand == before.world.stand
}

test "W takes the stick from the vendor and stops his jar, with no question and no verdict"
    with test_tabs {
  set_time_limit(4m)
  tab = open_page()
  wait(3s)
  press_and_wait(tab, ["w"])
  poured = figures(tab).poured
  expect 6000 < poured < 9000 and question(tab).is_empty() and tab.is_visible("Watch the vendor")
  wait(3s)
  expect figures(tab) == Tally { bowl: poured, poured } and tab.count(css(".toast")) == 0
}

test "wiping asks about the visitor's cloud, and not about what they've served" with test_tabs {
  set_time_limit(4m)
  tab = open_page()
  wait(300ms)
  click_and_wait(tab, "Serve")
  point_at(tab, 24.0, 0.0)
  tab.pointer_down()
  wait(4s)
  tab.pointer_up()
  wait(1s)
  Tally { cloud, served, poured, .. } = figures(tab)
  press_and_wait(tab, ["w"])
  expect question(tab) == ["Wipe down?", "You'll lose the cloud on your stick."]
  click_and_wait(tab, "Cancel")
  expect figures(tab).cloud == cloud >= 400

  press_and_wait(tab, ["w"])
  click_and_wait(tab, "Go ahead")
  expect figures(tab) == Tally { bowl: poured - served, served, poured } and served > 2000
  press_and_wait(tab, ["w"])
  expect question(tab).is_empty()
}

test "the vendor's open cloud can't be wiped, and he goes on to serve all of it" with test_tabs {
  set_time_limit(6m)
  tab = open_page()
  expect becomes_true(30s, () => tab.is_visible("Close it"))
  cloud = figures(tab).cloud
  press_and_wait(tab, ["w"])
  expect figures(tab).cloud == cloud > 13_000 and question(tab).is_empty()
  expect tab.is_disabled("Wipe down") and tab.is_visible("Take the stick")

  expect becomes_true(10s, () => figures(tab).served > 0)
  expect figures(tab).served == cloud and tab.is_visible("Take the stick")
  click_and_wait(tab, "Wipe down")
  expect figures(tab) is Tally { cup: 0, air: 0, .. } and tab.is_visible("Watch the vendor")
}

test "W does nothing from tearing a cloud open until its halves have met, and isn't kept"
    with test_tabs {
  set_time_limit(4m)
  tab = open_stall()
  wind_scoops(tab, [], up_to: 900)
  whole = figures(tab).cloud
  tab.press("t")
  press_and_wait(tab, ["w"])
  expect question(tab).is_empty() and tab.is_disabled("Wipe down")
  wait(2s)
  expect figures(tab).cloud == whole and tab.is_visible("Close it")

  for x in [-25.0, -17.0] {
    if figures(tab).cloud < 400 { break }
    point_at(tab, x, -22.0)
    tab.pointer_down()
    tab.pointer_up()
    wait(300ms)
  }

  left = figures(tab).cloud
  press_and_wait(tab, ["w"])
  expect figures(tab).cloud == left and 0 < left < 400

  tab.press("b")
  tab.key_down("w")
  wait(300ms)
  expect tab.is_visible("Tear open") and tab.is_disabled("Wipe down")
  wait(2s)
  tab.key_repeat("w")
  tab.key_up("w")
  wait(200ms)
  expect figures(tab).cloud == left and tab.is_enabled("Wipe down")

  press_and_wait(tab, ["w"])
  expect question(tab).is_empty() and figures(tab) == Tally { bowl: 3000, poured: 3000 }
}
