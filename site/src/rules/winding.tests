import shading { direction, vec2 }
import ./heat { Degrees }
import ./sugar { Sugar }
import ./helpers { cold_thread, layered_cloud, shaped_cloud }

// Spins `milligrams` of sugar while the hand goes where `hand` says for each moment.
fn spin_with(
  edit sugar: Sugar,
  milligrams: Size,
  hand: fn(F32) -> Vec2,
  is_twirling: Bool = true,
  degrees: Degrees = 182,
) {
  var dice = random.new(1), stick = Stick { at: hand(0) }
  sugar.pour(:cherry, milligrams)
  for step in 0..600 {
    time = F32(step) * step_seconds
    stick.follow(hand(time), is_twirling)
    sugar.spin(degrees, time, edit dice)
    sugar.gather(stick, edit dice)
  }
}

fn round_the_bowl(angle: F32) -> Vec2 { machine.flatten(direction(angle) * 36) }

fn mean_loft(cloud: Cloud) -> Int { cloud.piles.sum(pile => pile.height) / cloud.milligrams }

test "a twirling stick catches most of what's spun, and a still one catches nothing" {
  var twirled = Sugar(), still = Sugar()
  spin_with(edit twirled, 2000, time => round_the_bowl(time * -0.5))
  spin_with(edit still, 2000, time => round_the_bowl(time * -0.5), is_twirling: false)
  expect twirled.cloud.milligrams > 1000
  expect still.cloud.milligrams == 0
}

test "a stick that's twirled just clear of the bowl catches nothing" {
  var sugar = Sugar()
  spin_with(edit sugar, 2000, _ => vec2(0, -39))
  expect sugar.cloud.milligrams == 0 and sugar.bowl.milligrams() > 0
}

test "a gentle hand winds an airier cloud than a rough one, or than stubs do" {
  var gentle = Sugar(), rough = Sugar(), stubby = Sugar()
  spin_with(edit gentle, 2000, time => round_the_bowl(time * -0.5))
  spin_with(edit rough, 2000, time => round_the_bowl(time * -7))
  spin_with(edit stubby, 2000, time => round_the_bowl(time * -0.5), degrees: 155)
  expect mean_loft(gentle.cloud) > 2 * mean_loft(rough.cloud)
  expect mean_loft(gentle.cloud) > 2 * mean_loft(stubby.cloud) - 5
}

test "the stick picks up threads that have landed" {
  var sugar = Sugar()
  spin_with(edit sugar, 1000, _ => vec2(0, -60))
  landed = sugar.bowl.milligrams()
  spin_with(edit sugar, 0, time => round_the_bowl(time * 0.6) * 1.45)
  expect sugar.cloud.milligrams > 100 and sugar.bowl.milligrams() < landed
}

test "a caught thread catches a loose one that its end brushes, and no other" {
  var caught = cold_thread(vec2(2, 0), :caught), loose = cold_thread(vec2(0, 0.85), :loose)
  tow(edit caught, edit loose)
  expect caught.specks.size == 16 and loose.specks.size == 4
  expect caught.specks[5].at == vec2(2, 0.85) and caught.specks[6].at == vec2(2, 0)

  for (hold, gap) in [(strand.Hold.caught, F32(0.95)), (:loose, 0)] {
    var first = cold_thread(vec2(2, 0), hold), second = cold_thread(vec2(0, gap), :loose)
    tow(edit first, edit second)
    expect first.specks.size == 10
  }
}

// The bare tip's surface is at -0.7, and these threads have 0.4 centimeters to spare.
test "a caught thread that falls behind is pulled along, and one that's far behind slips off" {
  stick = Stick { at: Vec2.zero(), twirl: 1 }
  var near = cold_thread(vec2(-8, 0), :caught), far = cold_thread(vec2(-18, 0), :caught)
  keep_up(edit near, Cloud(), stick)
  expect near.hold is :caught and (near.specks[9].at - vec2(-1.1, 0)).length() < 0.001

  keep_up(edit far, Cloud(), stick)
  expect far == cold_thread(vec2(-18, 0), :loose)
}

// The cloud here is a smooth capsule, 5.7 centimeters thick on each side of the stick's axis.
test "sugar is only caught or wound on when it touches, however the stick is held" (
  x: i8,
  y: i8,
  tilt: i8,
  turn: u8,
) {
  var cloud = layered_cloud([:cherry]), dice = random.new(1)
  stick = Stick { at: vec2(7, -3), tilt: F32(tilt) / 100, turn: F32(turn) / 40, twirl: 1 }
  place = stick.at + vec2(F32(x), F32(y)) / 8
  axis = vec2(-stick.tilt.sin(), stick.tilt.cos())
  along = (place - stick.at).dot(axis).clamp(-4.5, 4.5)
  gap = (place - stick.at - axis * along).length() - 5.7

  var speck = cold_thread(place, :loose)
  speck.specks.truncate(1)
  is_caught = touching_speck(speck, cloud, stick, edit dice) is not none
  if gap > 1.01 { expect not is_caught }
  if -4.9 < gap < 0.99 { expect is_caught }

  // Reeling first brings the speck 0.75 centimeters nearer.
  reel(edit speck, edit cloud, stick)
  if gap > 1.76 { expect cloud.milligrams == 4320 }
  if gap < 1.74 { expect cloud.milligrams == 4321 and speck.specks.is_empty() }
}

// The piles on one half of the stick are 20 centimeters tall, and the rest are bare. The stick is
// turned so that the tall half is on its right, and then on its left.
test "a lopsided cloud takes a speck on its tall side, and not one as far out on its bare side" {
  lopsided = shaped_cloud(50, id => if id % 24 < 12 { 40 } else { 0 })
  turns: [(F32, F32)] = [(4.8, 1), (1.6, -1)]
  cases: [(F32, Bool)] = [(22.4, true), (22.5, false), (-2.4, true), (-2.5, false), (-20, false)]
  for (turn, tall_side) in turns {
    stick = Stick { at: vec2(7, -3), tilt: 0.3, turn, twirl: 1 }
    across = vec2(stick.tilt.cos(), stick.tilt.sin()) * tall_side
    for (out, is_wound) in cases {
      var cloud = copy lopsided, speck = cold_thread(stick.at + across * out, :caught)
      speck.specks.truncate(1)
      reel(edit speck, edit cloud, stick)
      expect cloud.milligrams == lopsided.milligrams + Int(is_wound)
    }
  }
}

test "beads that hit a cloud stick to it" {
  var sugar = Sugar()
  spin_with(edit sugar, 2000, _ => vec2(22, 0))
  spin_with(edit sugar, 2000, _ => vec2(22, 0), degrees: 220)
  expect sugar.cloud.piles.sum(pile => pile.wisps.count(wisp => wisp.form is :bead)) > 50
}
