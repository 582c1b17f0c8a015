// Helpers for the tests that play in a world, without a page.
import shading { Vec2, vec2 }
import ./rules/flavor { Flavor }
import ./rules/jars
import ./rules/sugar { cup_capacity }
import ./world { Hand, World }

pub const beside_head: Vec2 = vec2(30, 0)

pub fn run(edit world: World, steps: Int) {
  for _ in 0..steps { world.step() }
}

pub fn is_pouring(world: World) -> Bool { world.jars.any(jar => jar.step > 0) }

// All five colors, twirled with a still hand until the cup is empty. It weighs about 12 grams.
pub fn big_cloud() -> World {
  var world = World.new(1)
  world.hand = Hand { at: beside_head, is_pressed: true }
  for flavor in [Flavor.lemon, :mint, :blueberry, :grape] {
    while is_pouring(world) or world.sugar.cup.size > cup_capacity - jars.scoop { world.step() }
    world.obey(:pour(flavor))
  }

  while not world.sugar.cup.is_empty() { world.step() }
  world
}

// The half that was torn off is still held open.
pub fn torn_cloud() -> World {
  var world = big_cloud()
  world.hand.is_pressed = false
  world.obey(:tear_open)
  run(edit world, 120)
  world
}
