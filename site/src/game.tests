import shading { vec2 }
import ./plays { beside_head, run, torn_cloud }

// A hand over a torn cloud. If a frame comes before the next gesture, it's this many milliseconds
// since the last.
data Gesture { x: i8, y: i8, is_pressed: Bool, frame: u8? }

test "quick pinches take the same sugar as slow ones, wherever the frames fall" (
  gestures: [Gesture; 8],
) {
  set_time_limit(4m)
  var slow = torn_cloud()
  run(edit slow, 120)
  var quick = Game { world: slow, vendor: none, evening: Evening(1), seed: 1 }
  for gesture in gestures {
    at = vec2(0, -22) + vec2(F32(gesture.x) * 2, F32(gesture.y)) / 5
    slow.hand = Hand { at, is_pressed: gesture.is_pressed }
    run(edit slow, 2)
    quick.obey(:move_hand(slow.hand))
    if gesture.frame is some(milliseconds) { quick.advance(F64(milliseconds) / 1000.0) }
  }

  for _ in 0..2 { quick.advance(0.1) }
  expect quick.world.sugar.cloud.milligrams == slow.sugar.cloud.milligrams
  expect quick.world.sugar.cloud == slow.sugar.cloud and quick.world.hand == slow.hand
}

test "starting afresh with the heat at 140 melts nothing" {
  var game = Game.new(1)
  game.obey(:set_dial(140))
  for _ in 0..50 { game.advance(0.1) }
  game.obey(:request(:start_afresh))
  for _ in 0..50 { game.advance(0.1) }
  expect game.world.sugar.cup.size == 3000
}

// A finger is put down anywhere, and never moves while it's down.
type Calm = touch(x: i8, y: i8) | lift | act(Action) | take_stick | request(Request)

test "a hand that's still while it twirls is never rough, however far the stick has to come" (
  moves: [Calm; 6],
) {
  set_time_limit(4m)
  var game = Game.new(1), at = vec2(30, 0)
  for move in moves {
    before = game.world.stick.roughness
    match move {
      :touch(x, y) => {
        game.obey(:move_hand(Hand { at }))
        at = vec2(F32(x), F32(y)) / 2
        game.obey(:move_hand(Hand { at, is_pressed: true }))
      }
      :lift => game.obey(:move_hand(Hand { at }))
      :act(action) => game.obey(:act(action))
      :take_stick => game.obey(:take_stick)
      :request(request) => {
        game.obey(:request(request))
        game.obey(:answer(true))
      }
    }

    for _ in 0..4 { game.advance(0.1) }
    expect game.world.stick.roughness <= before
  }
}

// The visitor has the stick, with just so much on it.
fn game_with(milligrams: Int) -> Game {
  for seed in 1..50 {
    var world = World.new(seed)
    world.hand = Hand { at: beside_head, is_pressed: true }
    while world.sugar.cloud.milligrams < milligrams { world.step() }
    if world.sugar.cloud.milligrams == milligrams {
      return Game { world, vendor: none, evening: Evening(seed), seed }
    }
  }

  panic("no cloud came to {milligrams} mg")
}

fn asks(game: Game, request: Request) -> Bool {
  var tried = copy game
  tried.obey(:request(request))

  // It either asks or acts.
  has_acted = match request {
    :call_vendor => tried.vendor is not none
    :start_afresh => tried.world.sugar.cup.size == tried.world.sugar.poured
    :wipe_down =>
      tried.world.sugar.bowl.glaze.sum() == game.world.sugar.poured - game.world.sugar.served
  }

  expect tried.question is not none or has_acted
  tried.question is not none
}

test "each request asks from 0.4 g on the visitor's stick" {
  request = each(Request.call_vendor, Request.start_afresh, Request.wipe_down)
  expect not asks(game_with(399), request) and asks(game_with(400), request)
}

test "only starting afresh asks about the visitor's servings, and only until it's done" {
  var game = game_with(399)
  game.obey(:act(:serve))
  expect not asks(game, :start_afresh)

  game = game_with(400)
  game.obey(:act(:serve))
  expect asks(game, :start_afresh) and not asks(game, :call_vendor) and not asks(game, :wipe_down)
  game.obey(:request(:call_vendor))
  expect asks(game, :start_afresh) and not asks(game, :call_vendor)

  game.obey(:request(:start_afresh))
  game.obey(:answer(true))
  expect game.world.sugar.served == 0 and not asks(game, :start_afresh)
}

test "the vendor's cloud and servings are never asked about" {
  set_time_limit(2m)
  var game = Game.new(1)
  while game.world.stand.count == 0 or not game.world.has_cloud() { game.advance(0.1) }
  expect not asks(game, :start_afresh) and not asks(game, :call_vendor)
  expect not asks(game, :wipe_down)
}

test "a key that comes in the same frame as a question does nothing" {
  var game = game_with(400)
  for command in [Command.request(:call_vendor), :act(:serve), :request(:start_afresh)] {
    game.obey(command)
  }

  game.obey(:answer(true))
  expect game.vendor is not none and game.world.sugar.cloud.milligrams == 400
}

test "the dial and the help are heard during a question, which stays up" {
  var game = game_with(400)
  for command in [Command.request(:wipe_down), :set_dial(150), :show_help(true)] {
    game.obey(command)
  }

  expect game.world.dial == 150 and game.shows_help and game.question is not none
}
