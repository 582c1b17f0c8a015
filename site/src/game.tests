import shading { vec2 }
import ./plays { run, torn_cloud }

// A hand over a torn cloud. If a frame comes before the next gesture, it's this many milliseconds
// since the last.
data Gesture { x: i8, y: i8, is_pressed: Bool, frame: u8? }

test "quick pinches take the same sugar as slow ones, wherever the frames fall" (
  gestures: [Gesture; 8],
) {
  set_time_limit(4m)
  var slow = torn_cloud()
  run(edit slow, 120)
  var quick = Game { world: slow, vendor: none, seed: 1 }
  for gesture in gestures {
    at = vec2(0, -22) + vec2(F32(gesture.x) * 2, F32(gesture.y)) / 5
    slow.hand = Hand { at, is_pressed: gesture.is_pressed }
    run(edit slow, 2)
    quick.move_hand(slow.hand)
    if gesture.frame is some(milliseconds) { quick.advance(F64(milliseconds) / 1000.0) }
  }

  for _ in 0..2 { quick.advance(0.1) }
  expect quick.world.sugar.cloud.milligrams == slow.sugar.cloud.milligrams
  expect quick.world.sugar.cloud == slow.sugar.cloud and quick.world.hand == slow.hand
}

test "starting afresh with the heat at 140 melts nothing" {
  var game = Game.new(1)
  game.world.dial = 140
  for _ in 0..50 { game.advance(0.1) }
  game.obey(:start_afresh)
  for _ in 0..50 { game.advance(0.1) }
  expect game.world.sugar.cup.size == 3000
}

// A finger is put down anywhere, and never moves while it's down.
type Calm = touch(x: i8, y: i8) | lift | order(Order) | take_stick | call_vendor | start_afresh

test "a hand that's still while it twirls is never rough, however far the stick has to come" (
  moves: [Calm; 6],
) {
  set_time_limit(4m)
  var game = Game.new(1), at = vec2(30, 0)
  for move in moves {
    before = game.world.stick.roughness
    match move {
      :touch(x, y) => {
        game.move_hand(Hand { at })
        at = vec2(F32(x), F32(y)) / 2
        game.move_hand(Hand { at, is_pressed: true })
      }
      :lift => game.move_hand(Hand { at })
      :order(order) => game.obey(:order(order))
      :take_stick => game.obey(:take_stick)
      :call_vendor => game.obey(:call_vendor)
      :start_afresh => game.obey(:start_afresh)
    }

    for _ in 0..4 { game.advance(0.1) }
    expect game.world.stick.roughness <= before
  }
}
