// These tests look at how a cloud's colors lie, for different ways of pouring and twirling.
import math { tau }
import shading { direction }
import ./game { Game }
import ./games { circle, game_at_customer, pass, score_of, wind_to }
import ./plays { cloud_of_cherry_and }
import ./rules/flavor { Flavor }
import ./rules/machine { flatten }
import ./world { Hand }

// This compares each pair of wisps in a pile. A thread may go round the bowl several times before
// it's caught, so about one pair in twenty is the wrong way up.
test "the layers lie in the order that they were poured" {
  set_time_limit(2m)
  poured: List<Flavor> = [:cherry, :grape, :lemon, :blueberry, :mint]
  var in_order = 0, out_of_order = 0
  for pile in cloud_of_cherry_and(poured[1..]).sugar.cloud.piles {
    layers = pile.wisps.map(wisp => poured.find(wisp.flavor) else panic("it was never poured"))
    for k, outer in layers {
      in_order += layers[..k].count(inner => inner < outer)
      out_of_order += layers[..k].count(inner => inner > outer)
    }
  }

  expect in_order > 100_000 and out_of_order < in_order / 15
}

// The hand is `radius` centimeters from the head, measured across the bowl. It begins at the angle
// `start`, moves on by `turn` in each step, and twirls from the step `from`.
fn wind_lemon_in_mint(edit game: Game, radius: F32, start: F32, turn: F32, from: Int = 0) {
  game.obey(:request(:wipe_down))
  game.obey(:answer(true))
  game.obey(:act(:pour(:lemon)))
  for step in 0..1500 {
    if step == 120 { game.obey(:act(:pour(:mint))) }
    at = flatten(direction(start + turn * F32(step)) * radius)
    game.obey(:move_hand(Hand { at, is_pressed: step >= from }))
    pass(edit game, 1)
  }
}

// Of each 100 pairs of a lemon and a mint wisp that share a pile, those with the mint underneath.
fn wrong_way_up(game: Game) -> F64 {
  var pairs = 0, wrong = 0
  for pile in game.world.sugar.cloud.piles {
    for k, outer in pile.wisps {
      unlike = pile.wisps[..k].count(inner => inner.flavor != outer.flavor)
      pairs += unlike
      if outer.flavor == :lemon { wrong += unlike }
    }
  }

  expect pairs > 1000
  100.0 * F64(wrong) / F64(pairs)
}

// The steps in which a hand goes once round the bowl.
type Lap = Int where 8 * 60 <= it <= 16 * 60
type Way = still | with_wind(Lap) | against_wind(Lap)

// The wait changes the eddies, and which threads the head makes.
test "a hand that twirls from the first pour, 25 cm out, has at most 20 pairs in 100 the wrong way up" (
  way: Way,
  start: u8,
  wait: u8,
) {
  set_time_limit(6m)
  var game = game_at_customer(2)
  pass(edit game, wait)
  wind_lemon_in_mint(edit game, 25, F32(start) / 256 * tau, match way {
    :still => 0
    :with_wind(lap) => tau / F32(lap)
    :against_wind(lap) => -tau / F32(lap)
  })

  expect wrong_way_up(game) <= 20.0
  expect game.evening.order()?.words() == "Lemon inside mint, 4 to 5 g." and score_of(game).pattern
}

test "a late hand near the wall mixes the layers more, and may lose the tick for them" {
  set_time_limit(2m)
  var game = game_at_customer(2)
  wind_lemon_in_mint(edit game, 45, 0, -tau / 960, from: 300)
  expect wrong_way_up(game) > 25.0 and score_of(game).colors and not score_of(game).pattern
}

test "two jars at once get the marbling's tick by 4 g, and two seconds apart they don't" {
  set_time_limit(2m)
  var game = game_at_customer(3)
  gap = each(0, 120)
  game.obey(:act(:pour(:blueberry)))
  circle(edit game, gap)
  game.obey(:act(:pour(:grape)))
  wind_to(edit game, 4000)
  expect score_of(game).colors and score_of(game).pattern == (gap == 0)
}
