import math { tau }
import shading { direction }
import ../plays {
  Move, Spell, Start, beside_head, half_cloud, is_pouring, make_move, play, run, world_at_work,
  world_from,
}
import ../rules/flavor { Flavor }
import ../rules/machine { flatten, steps_per_second }
import ../world { Hand }
import ./threads { drawn_lengths }

// The most that any strand is drawn longer than the sugar in it, in centimeters.
fn worst_stretch(world: World) -> F32 {
  strands = (world.sugar.bowl.litter + world.sugar.air.strands).filter(
    strand => strand.form is not :bead and not strand.specks.is_empty()
  )
  drawn = drawn_lengths(threads_of(world))
  expect drawn.size == strands.size
  List
      .filled_by(
        drawn.size,
        k => drawn[k] - strands[k].specks.sum(speck => speck.fiber.centimeters()),
      )
      .max()
    else 0
}

test "circling the bowl winds a big cloud, and draws no thread too long" {
  set_time_limit(3m)
  var world = World.new(1), recipe: List<Flavor> = [:grape, :blueberry, :mint, :lemon]
  for _ in 0..45 * steps_per_second {
    world.hand = Hand { at: flatten(direction(world.time() * -tau / 16) * 32), is_pressed: true }
    needs_sugar = world.sugar.cup.size < 500 and not is_pouring(world)
    if needs_sugar and recipe.pop() is some(flavor) { world.obey(:pour(flavor)) }
    world.step()
    expect worst_stretch(world) <= 1
  }

  expect world.sugar.poured == 15_000 and world.sugar.cloud.milligrams >= 12_000
}

test "a cloud that has lost a half winds more, and draws no thread too long" {
  set_time_limit(3m)
  var world = half_cloud()
  before = world.sugar.cloud.milligrams
  world.obey(:close)
  world.obey(:pour(:cherry))
  world.hand = Hand { at: beside_head, is_pressed: true }
  for _ in 0..15 * steps_per_second {
    world.step()
    expect worst_stretch(world) <= 1
  }

  expect world.sugar.cloud.milligrams > before
}

// On a fast screen, a frame may be drawn after an action and before the next step.
test "a thread isn't left tied to the stick that replaces a served one" {
  var world = world_at_work()
  expect world.sugar.air.strands.any(strand => strand.hold is :caught)
  world.obey(:serve)
  expect world.stand.count == 1 and worst_stretch(world) <= 1
}

// Threads are being wound onto what's left of a big cloud, whose outline jumps as it turns.
fn winding_on_a_torn_cloud() -> World {
  var world = half_cloud()
  world.obey(:close)
  world.obey(:pour(:cherry))
  world.hand = Hand { at: beside_head, is_pressed: true }
  run(edit world, 165)
  world
}

test "whatever a visitor does, no frame shows a strand longer than its sugar" (
  moves: [Move; 8],
  is_torn: Bool,
) {
  set_time_limit(6m)
  var world = if is_torn { winding_on_a_torn_cloud() } else { world_at_work() }
  for move in moves {
    make_move(edit world, move)
    expect worst_stretch(world) <= 1
    for _ in 0..20 {
      world.step()
      expect worst_stretch(world) <= 1
    }
  }
}

test "no frame of a long game shows a strand longer than its sugar, from a cloud of any size" (
  start: Start,
  spells: [Spell; 6],
) {
  set_time_limit(6m)
  var world = world_from(start)
  play(edit world, spells, now => { expect worst_stretch(now) <= 1 })
}
