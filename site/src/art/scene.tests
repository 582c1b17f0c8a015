import math { tau }
import shading { direction }
import ../plays { beside_head, is_pouring, torn_cloud }
import ../rules/flavor { Flavor }
import ../rules/machine { flatten, steps_per_second }
import ../world { Hand }
import ./threads { drawn_lengths }

// The most that any strand is drawn longer than the sugar in it, in centimeters.
fn worst_stretch(world: World) -> F32 {
  strands = (world.sugar.bowl.litter + world.sugar.air.strands).filter(
    strand => strand.form is not :bead and not strand.specks.is_empty()
  )
  drawn = drawn_lengths(threads_of(world))
  expect drawn.size == strands.size
  List
      .filled_by(
        drawn.size,
        k => drawn[k] - strands[k].specks.sum(speck => speck.fiber.centimeters()),
      )
      .max()
    else 0
}

test "circling the bowl winds a big cloud, and draws no thread too long" {
  set_time_limit(3m)
  var world = World.new(1), recipe: List<Flavor> = [:grape, :blueberry, :mint, :lemon]
  for _ in 0..45 * steps_per_second {
    world.hand = Hand { at: flatten(direction(world.time() * -tau / 16) * 32), is_pressed: true }
    needs_sugar = world.sugar.cup.size < 500 and not is_pouring(world)
    if needs_sugar and recipe.pop() is some(flavor) { world.obey(:pour(flavor)) }
    world.step()
    expect worst_stretch(world) <= 1
  }

  expect world.sugar.poured == 15_000 and world.sugar.cloud.milligrams >= 12_000
}

test "a cloud that was torn open winds more, and draws no thread too long" {
  set_time_limit(3m)
  var world = torn_cloud()
  before = world.sugar.cloud.milligrams
  world.obey(:spin_more)
  world.obey(:pour(:cherry))
  world.hand = Hand { at: beside_head, is_pressed: true }
  for _ in 0..15 * steps_per_second {
    world.step()
    expect worst_stretch(world) <= 1
  }

  expect world.sugar.cloud.milligrams > before
}
