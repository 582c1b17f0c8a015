// Helpers for the tests that play in a world, without a page.
import shading { Vec2, direction, vec2 }
import ./rules/flavor { Flavor }
import ./rules/heat { Degrees }
import ./rules/helpers { places_on }
import ./rules/jars
import ./rules/machine { flatten, steps_per_second }
import ./rules/sugar { cup_capacity }
import ./world { Action, Hand, World }

pub const beside_head: Vec2 = vec2(30, 0)

pub fn run(edit world: World, steps: Int) {
  for _ in 0..steps { world.step() }
}

pub fn is_pouring(world: World) -> Bool { world.jars.any(jar => jar.step > 0) }

// Whatever a visitor might do between two steps.
pub type Move = act(Action) | point(x: i8, y: i8, is_pressed: Bool) | set_dial(Degrees) | wait

pub fn make_move(edit world: World, move: Move) {
  match move {
    :act(action) => world.obey(action)
    :point(x, y, is_pressed) => world.hand = Hand { at: vec2(F32(x), F32(y) / 2), is_pressed }
    :set_dial(degrees) => world.dial = degrees
    :wait => {}
  }
}

// A world with enough on the stick to tear or to serve.
pub fn world_at_work() -> World {
  var world = World.new(1)
  world.hand = Hand { at: vec2(24, 0), is_pressed: true }
  while not world.has_cloud() { world.step() }
  world
}

// All five colors, twirled with a still hand until the cup is empty. It weighs about 12 grams.
pub fn big_cloud() -> World { cloud_of_cherry_and([:lemon, :mint, :blueberry, :grape]) }

pub fn cloud_of_cherry_and(scoops: [Flavor]) -> World {
  var world = World.new(1)
  world.hand = Hand { at: beside_head, is_pressed: true }
  for flavor in scoops {
    while is_pouring(world) or world.sugar.cup.size > cup_capacity - jars.scoop { world.step() }
    world.obey(:pour(flavor))
  }

  while not world.sugar.cup.is_empty() { world.step() }
  world
}

// The hand has let go of a big cloud, and the air has cleared.
pub fn finished_cloud() -> World {
  var world = big_cloud()
  world.hand.is_pressed = false
  while world.sugar.tally().air > 0 { world.step() }
  world
}

// A big cloud is wide open.
pub fn torn_cloud() -> World {
  var world = big_cloud()
  world.hand.is_pressed = false
  world.obey(:tear_open)
  run(edit world, 120)
  world
}

// Pinches, and lets go.
pub fn pinch_at(edit world: World, at: Vec2) {
  for is_pressed in [true, false] {
    world.hand = Hand { at, is_pressed }
    world.step()
  }
}

// Pinches an open cloud's right half away, tuft by tuft.
pub fn eat_half(edit world: World) {
  for _ in 0..200 {
    place = places_on(world.parts()[1], world.sugar.cloud).last() else return
    pinch_at(edit world, place)
  }

  panic("the right half can't be pinched away")
}

// A big cloud is open, with only its left half left. The tufts are still falling.
pub fn half_cloud() -> World {
  var world = torn_cloud()
  eat_half(edit world)
  world
}

// The stick has stopped catching, and there's still sugar in the cup and the air.
pub fn full_cloud() -> World {
  var world = big_cloud()
  expect fills_up(edit world)
  world
}

// Twirls good threads with a still hand until the cloud is full, or for three minutes.
pub fn fills_up(edit world: World) -> Bool {
  world.obey(:close)
  (world.dial, world.hand) = (heat.ideal, Hand { at: beside_head, is_pressed: true })
  for _ in 0..180 * steps_per_second {
    if world.sugar.cloud.is_full() { return true }
    if world.sugar.cup.size < jars.scoop { world.obey(:pour(:cherry)) }
    world.step()
  }

  false
}

pub type Start = tiny | big | torn | half | full

pub fn world_from(start: Start) -> World {
  match start {
    :tiny => world_at_work()
    :big => big_cloud()
    :torn => torn_cloud()
    :half => half_cloud()
    :full => full_cloud()
  }
}

// How the hand moves. It circles the bowl at up to 8 radians a second, or jabs at the places where
// an open cloud's halves are, or is left as it was.
pub type Habit = circle(radius: u8, speed: i8) | jab(x: i8, y: i8) | rest

// Five seconds of a long game. A scoop is usually poured, so that there's sugar to play with.
pub data Spell { scoop: Flavor?, move: Move, habit: Habit }

// `look` is given the world after each spell's scoop and move, and after each step.
pub fn play(edit world: World, spells: [Spell], look: fn(World)) {
  for spell in spells {
    if spell.scoop is some(flavor) { world.obey(:pour(flavor)) }
    make_move(edit world, spell.move)
    look(world)
    for step in 0..5 * steps_per_second {
      world.hand = match spell.habit {
        :circle(radius, speed) => Hand {
          at: flatten(direction(world.time() * F32(speed) / 16) * (20 + F32(radius) / 5)),
          is_pressed: true,
        }
        :jab(x, y) => Hand {
          at: vec2(0, -22) + vec2(F32(x) * 2, F32(y)) / 5,
          is_pressed: step % 60 < 30,
        }
        :rest => world.hand
      }

      world.step()
      look(world)
    }
  }
}
