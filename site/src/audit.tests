// Follows a game from step to step with books of its own, and expects the sugar to agree with them.
import ./rules/cloud { Cloud }
import ./rules/fiber { Fiber, longest }
import ./rules/flavor { Flavor }
import ./rules/strand { Strand, link_length }
import ./world { World }

// The milligrams of each flavor, and how many of each have set at each length.
data Census {
  spun: List<Int> = List.filled(5, 0),
  cold: List<List<Int>> = List.filled(5, List.filled(longest + 1, 0)),
}

fn Census.add(edit self, flavor: Flavor, fiber: Fiber) {
  @spun[Int(flavor)] += 1
  if fiber.warmth == 0 { @cold[Int(flavor)][fiber.length] += 1 }
}

fn Census.add_strands(edit self, strands: [Strand]) {
  for strand in strands {
    for speck in strand.specks { @add(speck.flavor, speck.fiber) }
  }
}

fn Census.add_cloud(edit self, cloud: Cloud) {
  for pile in cloud.piles {
    for wisp in pile.wisps { @add(wisp.flavor, wisp.fiber) }
  }
}

fn census_of(world: World, served: Census) -> Census {
  var census = copy served
  census.add_strands(world.sugar.air.strands)
  census.add_strands(world.sugar.bowl.litter)
  census.add_cloud(world.sugar.cloud)
  for tuft in world.sugar.tufts {
    for scrap in tuft.scraps { census.add(scrap.wisp.flavor, scrap.wisp.fiber) }
  }

  census
}

// `cup` is a plain queue. The rest is what was seen last time.
pub type Audit {
  cup: Deque<Flavor>,
  poured: Int,
  glaze: [Size; 5],
  census: Census,
  served: Census = Census {},
  clouds_served: Int,
}

pub fn Audit.new(world: World) -> Audit {
  Audit {
    cup: copy world.sugar.cup,
    poured: world.sugar.poured,
    glaze: world.sugar.bowl.glaze,
    census: census_of(world, Census {}),
    clouds_served: world.stand.count,
  }
}

pub fn Audit.check(edit self, world: World) {
  if replace(edit @clouds_served, world.stand.count) < world.stand.count {
    @served.add_cloud(world.stand.exhibits[world.stand.exhibits.size - 1].treat.cloud)
  }

  spun = @follow_cup(world)
  was = replace(edit @census, census_of(world, @served))
  glaze_was = replace(edit @glaze, world.sugar.bowl.glaze)
  for k in 0..5 {
    melted = @glaze[k] - glaze_was[k]
    expect @census.spun[k] + melted == was.spun[k] + spun.count(flavor => Int(flavor) == k)

    // A fiber that had set is still there at that length, unless it has melted into the glaze.
    var missing = 0
    for length, count in was.cold[k] { missing += max(count - @census.cold[k][length], 0) }
    expect missing <= melted
  }

  expect world.sugar.air.strands.all(is_within_its_fibers)
}

// Returns what should have left the cup. A jar pours 60 milligrams a step, if there's room.
fn Audit.follow_cup(edit self, world: World) -> List<Flavor> {
  for jar in world.jars.filter(jar => jar.is_flowing) {
    for _ in 0..min(60, world.sugar.poured - @poured) {
      @cup.push_back(jar.flavor)
      @poured += 1
    }
  }

  spun = List.filled_by(
    @cup.size - world.sugar.cup.size,
    _ => @cup.pop_front() else panic("the cup is empty"),
  )
  expect @poured == world.sugar.poured and @cup == world.sugar.cup
  spun
}

pub fn is_within_its_fibers(strand: Strand) -> Bool {
  List
    .filled_by(max(strand.specks.size - 1, 0), k => (strand.specks[k], strand.specks[k + 1]))
    .all(((a, b)) => (a.at - b.at).length() <= link_length(a, b) + 0.01)
}
