// The vendor, who makes one cloud after another until a visitor takes the stick. He has only the
// controls that a visitor has, and leaves the heat alone.
import random { Rng }
import shading { Vec2, direction, sin, vec2 }
import ./rules/flavor { Flavor }
import ./rules/machine { flatten, steps_per_second }
import ./world { Hand, World }

// He tears every third cloud open before he serves it.
type Phase = winding | admiring | showing_layers

// `recipe` has the scoops that are still to be poured, with the next one last. `steps` counts from
// the start of the phase.
pub type Vendor { recipe: List<Flavor>, dice: Rng, phase: Phase = :winding, steps: Int = 0 }

pub fn Vendor.new(seed: Int) -> Vendor {
  Vendor { recipe: [:cherry, :grape, :lemon, :blueberry], dice: random.new(seed) }
}

pub fn Vendor.act(edit self, edit world: World) {
  @steps += 1
  match @phase {
    :winding => @wind(edit world)
    :admiring => {
      move_hand(edit world, vec2(0, -30), true)
      if @steps < 3 * steps_per_second { return }
      if world.stand.count % 3 != 0 { return @serve(edit world) }
      world.obey(:tear_open)
      @begin(:showing_layers)
    }
    :showing_layers => {
      move_hand(edit world, world.hand.at, false)
      if @steps > 6 * steps_per_second { @serve(edit world) }
    }
  }
}

fn Vendor.begin(edit self, phase: Phase) { (@phase, @steps) = (phase, 0) }

// He circles the bowl against the wind, and weaves in and out so as to sweep the wall too.
fn Vendor.wind(edit self, edit world: World) {
  world.obey(:close)
  time = world.time()
  move_hand(edit world, flatten(direction(3.9 - time * 0.35) * (37 + sin(time * 0.8) * 7)), true)

  sugar = world.sugar
  needs_sugar = sugar.cup.size < 500 and world.jars.all(jar => jar.step == 0)
  if sugar.cloud.is_full() { return @begin(:admiring) }
  if not needs_sugar { return }
  if @recipe.pop() is some(flavor) {
    world.obey(:pour(flavor))
  } else if sugar.cup.is_empty() and sugar.air.milligrams() < 300 {
    @begin(:admiring)
  }
}

fn Vendor.serve(edit self, edit world: World) {
  world.obey(:serve)
  @recipe = @dice.sample(Flavor.all, @dice.between(4, 5))
  @begin(:winding)
}

// In centimeters a step, which is slow enough to count as gentle.
const hand_speed: F32 = 0.7

fn move_hand(edit world: World, toward: Vec2, is_pressed: Bool) {
  gap = toward - world.hand.at
  at = world.hand.at + gap.normalize_or_zero() * min(gap.length(), hand_speed)
  world.hand = Hand { at, is_pressed }
}
