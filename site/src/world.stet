// Everything at the stall that changes. Nothing here draws, or needs a GPU.
import random { Rng }
import shading { Vec2, vec2 }
import ./rules/flavor { Flavor }
import ./rules/heat { Degrees }
import ./rules/jars { Jar }
import ./rules/machine { step_seconds, steps_per_second }
import ./rules/stick { Stick }
import ./rules/sugar { Sugar }

const resting_place: Vec2 = vec2(34, 2)

// `is_pressed` twirls the stick.
pub data Hand { at: Vec2, is_pressed: Bool = false }

pub type Order = pour(Flavor)

// `degrees` is the heat of the head, which takes a moment to catch up with the dial.
pub type World {
  pub readonly sugar: Sugar,
  pub readonly stick: Stick = Stick { at: resting_place },
  pub readonly degrees: Degrees = heat.ideal,
  pub readonly jars: List<Jar> = jars.all(),
  pub dial: Degrees = heat.ideal,
  pub hand: Hand = Hand { at: resting_place },
  steps: Int = 0,
  dice: Rng,
}

pub fn World.new(seed: Int) -> World {
  var sugar = Sugar()
  sugar.pour(:cherry, jars.scoop)
  World { sugar, dice: random.new(seed) }
}

// An F32 is too coarse for long times, so the clock starts again each hour.
pub fn World.time(self) -> F32 { F32(@steps % (3600 * steps_per_second)) * step_seconds }

pub fn World.obey(edit self, order: Order) {
  match order {
    :pour(flavor) => @jars[Int(flavor)].pick_up()
  }
}

pub fn World.step(edit self) {
  @steps += 1
  if @steps % 3 == 0 { @degrees += (@dial - @degrees).clamp(-1, 1) }
  for edit jar in @jars { jar.advance(edit @sugar) }
  @stick.follow(@hand.at, @hand.is_pressed)
  @sugar.spin(@degrees, @time(), edit @dice)
  @sugar.gather(@stick, edit @dice)
}
