import ./audit { Audit, is_within_its_fibers }
import ./plays {
  Move, Spell, Start, cloud_of_cherry_and, eat_half, fills_up, finished_cloud, make_move, pinch_at,
  play, run, torn_cloud, world_at_work, world_from,
}
import ./rules/cloud { Cloud, PileId }
import ./rules/helpers { has_one_near, places_of }
import ./rules/sugar { Tally }

fn wisps_of(flavor: Flavor, cloud: Cloud) -> Int {
  cloud.piles.sum(pile => pile.wisps.count(wisp => wisp.flavor == flavor))
}

// This finds every milligram for itself, and doesn't go by the totals that the rules keep.
fn found_of(flavor: Flavor, world: World) -> Int {
  sugar = world.sugar
  in_strands = (sugar.air.strands + sugar.bowl.litter).sum(
    strand => strand.specks.count(speck => speck.flavor == flavor)
  )
  in_tufts = sugar.tufts.sum(tuft => tuft.scraps.count(scrap => scrap.wisp.flavor == flavor))
  in_clouds = (world.stand.exhibits.map(exhibit => exhibit.treat.cloud) + [sugar.cloud]).sum(
    cloud => wisps_of(flavor, cloud)
  )
  sugar.cup.count(grain => grain == flavor)
    + in_strands
    + in_tufts
    + sugar.bowl.glaze_of(flavor)
    + in_clouds
}

test "each color keeps its weight through spinning, tearing, catching again and serving" {
  set_time_limit(2m)
  var world = world_at_work()
  moves: List<Move> = [
    :act(:pour(:mint)), :act(:pour(:grape)), :set_dial(160), :set_dial(205), :set_dial(182),
    :wait, :act(:tear_open), :point(-27, -44, false), :point(-27, -44, true),
    :point(30, 0, false), :act(:close), :point(30, 0, true), :act(:serve), :wait,
  ]

  for k, move in moves {
    make_move(edit world, move)
    for _ in 0..120 { world.step() }
    expect Flavor.all.map(flavor => found_of(flavor, world))
      == [3000, 0, 3000, 0, if k == 0 { 0 } else { 3000 }]
  }

  expect world.stand.count == 1 and world.sugar.bowl.glaze.sum() > 0
}

test "whatever a visitor does, all the sugar can be found, and no strand outgrows its fibers" (
  moves: [Move; 12],
) {
  set_time_limit(3m)
  var world = world_at_work()
  for move in moves {
    make_move(edit world, move)
    for _ in 0..20 {
      world.step()
      expect world.sugar.air.strands.all(is_within_its_fibers)
    }

    expect Flavor.all.sum(flavor => found_of(flavor, world)) == world.sugar.poured
  }
}

test "a minute of any play, from a cloud of any size, keeps every color and every cold fiber" (
  start: Start,
  spells: [Spell; 12],
) {
  set_time_limit(6m)
  var world = world_from(start)
  var audit = Audit(world)
  play(edit world, spells, now => audit.check(now))
}

test "a wipe in the midst of any play keeps every color, and no later cloud has any of that sugar" (
  start: Start,
  before: Spell,
  last_moves: [Move; 2],
  after: [Spell; 3],
) {
  set_time_limit(6m)
  var world = world_from(start)
  play(edit world, [before], _ => {})
  for move in last_moves {
    make_move(edit world, move)
    run(edit world, 25)
  }

  world.obey(:close)
  while world.is_open_or_closing() { world.step() }
  was = world.sugar.tally()
  unserved = Flavor.all.map(
    flavor => found_of(flavor, world)
      - world.stand.exhibits.sum(exhibit => wisps_of(flavor, exhibit.treat.cloud))
  )
  world.wipe_down()
  expect world.sugar.tally()
    == Tally { bowl: was.poured - was.served, served: was.served, poured: was.poured }
  expect Flavor.all.map(flavor => world.sugar.bowl.glaze_of(flavor)) == unserved
  expect not world.is_open_or_closing() and world.sugar.bowl.litter.is_empty()

  // A color is only found outside the glaze once its jar has flowed again.
  var audit = Audit(world), is_fresh = [false; 5]
  play(edit world, after, now => {
    audit.check(now)
    for k, jar in now.jars {
      is_fresh[k] = is_fresh[k] or jar.is_flowing
      expect is_fresh[k] or wisps_of(jar.flavor, now.sugar.cloud) == 0
      expect now.sugar.bowl.glaze_of(jar.flavor) >= unserved[k]
    }
  })
}

test "a bare stick can't be torn or served" {
  var world = World.new(1)
  world.obey(:tear_open)
  world.obey(:serve)
  expect not world.is_open_or_closing() and world.stand.count == 0
}

test "the head takes a few seconds to follow the dial" {
  var world = World.new(1)
  world.dial = 220
  for _ in 0..60 { world.step() }
  expect world.degrees == 202
  for _ in 0..120 { world.step() }
  expect world.degrees == 220
}

test "a strand that's being reeled in isn't stretched by it" {
  strands = world_at_work().sugar.air.strands
  expect strands.any(strand => strand.hold is :caught) and strands.all(is_within_its_fibers)
}

// The places are a half's middle, 10 centimeters to the left of it, and just inside its top.
test "a pinch of either half of a big cloud takes a tuft of at most a gram, which follows the fingers" {
  torn = torn_cloud()
  var untouched = copy torn
  untouched.step()
  half = torn.parts()[each(0, 1)]
  for offset in [vec2(0, 0), vec2(-10, 0), vec2(0, -24)] {
    var world = copy torn
    world.hand = Hand { at: half.stick.at + offset, is_pressed: true }
    world.step()
    taken = untouched.sugar.tally().cloud - world.sugar.tally().cloud
    expect 0 < taken <= 1000
    expect world.sugar.tally().air == untouched.sugar.tally().air + taken

    expect world.sugar.tufts[0].scraps.all(scrap => half.has(scrap.pile))

    for fingers in [world.hand.at, vec2(40, -40)] {
      world.hand.at = fingers
      run(edit world, 20)
      places = places_of(world.sugar.tufts[0])
      expect places.size == taken and has_one_near(places, fingers, 1)
      expect places.sum(place => (place - fingers).length()) / F32(taken) < 7
    }
  }
}

test "a pinch well clear of the cloud takes nothing" {
  var world = torn_cloud()
  before = world.sugar.tally().cloud
  world.hand = Hand { at: world.stick.at + vec2(-32, 0), is_pressed: true }
  run(edit world, 20)
  expect world.sugar.tally().cloud == before and world.sugar.tufts.is_empty()
}

test "a full cloud catches no more, though threads still fly past it" {
  set_time_limit(2m)
  var world = world_from(:full)
  run(edit world, 120)
  full = copy world.sugar.cloud
  expect full.milligrams > 13_000 and full.piles.count(pile => pile.height > 2216) > 100
  world.obey(:pour(:mint))
  run(edit world, 300)
  expect world.sugar.air.milligrams() > 300 and world.sugar.cloud == full
}

test "a full cloud that's torn, pinched, wound again and served keeps every color and cold fiber" {
  set_time_limit(2m)
  var world = world_from(:full)
  var audit = Audit(world), weights = [world.sugar.cloud.milligrams].list()
  spells: List<Spell> = [
    Spell { scoop: none, move: :act(:tear_open), habit: :rest },
    Spell { scoop: none, move: :wait, habit: :jab(-88, 0) },
    Spell { scoop: none, move: :wait, habit: :jab(62, 0) },
    Spell { scoop: :mint, move: :act(:close), habit: :circle(80, -8) },
    Spell { scoop: none, move: :set_dial(200), habit: :circle(160, 12) },
    Spell { scoop: :grape, move: :act(:serve), habit: :jab(-62, 0) },
  ]

  for spell in spells {
    play(edit world, [spell], now => audit.check(now))
    weights.push(world.sugar.cloud.milligrams)
  }

  expect weights[0] == weights[1] > weights[2] > weights[3] and weights[3] < weights[4] < weights[5]
  expect world.sugar.served == weights[5] and world.sugar.bowl.glaze.sum() > 0
}

test "half a cloud that's patched with stubs goes on growing until it's full" {
  set_time_limit(2m)
  var world = world_from(:full)
  world.hand.is_pressed = false
  world.obey(:tear_open)
  run(edit world, 120)
  eat_half(edit world)
  run(edit world, 1080)
  world.obey(:close)
  hasty = Spell { scoop: :cherry, move: :set_dial(155), habit: :circle(80, -96) }
  play(edit world, [hasty].repeat(12), _ => {})
  expect fills_up(edit world)
}

test "looking at a cloud's layers for a minute costs nothing" {
  set_time_limit(2m)
  var world = finished_cloud()
  before = copy world.sugar
  world.obey(:tear_open)
  run(edit world, 60 * steps_per_second)
  expect world.task is :tearing(..) and world.sugar.tally() == before.tally()

  world.obey(:close)
  run(edit world, steps_per_second)
  expect not world.is_open_or_closing() and world.sugar.cloud == before.cloud
}

// Each action is followed by some steps. The hand never lets go, so it can't pinch.
test "opening and closing a cloud at any moment never changes it, even in the midst of twirling" (
  actions: [(Bool, u8); 10],
) {
  set_time_limit(3m)
  var world = world_at_work()
  for (opens, steps) in actions {
    world.obey(if opens { :tear_open } else { :close })
    for _ in 0..steps {
      (before, was_open) = (copy world.sugar.cloud, world.is_open_or_closing())
      world.step()
      if was_open { expect world.sugar.cloud == before }
    }
  }
}

// The first is closed while it's being lifted, and the next two while they're swinging open.
test "a cloud that's opened and closed ten times, early or late, has each wisp where it was" {
  set_time_limit(2m)
  var world = finished_cloud()
  before = copy world.sugar
  for steps in [10, 46, 70, 120, 0, 45, 47, 90, 91, 600] {
    world.obey(:tear_open)
    run(edit world, steps)
    expect world.parts().size == if steps > 45 { 2 } else { 1 }
    world.obey(:close)
    run(edit world, steps_per_second)
    expect not world.is_open_or_closing() and world.parts().size == 1
    expect world.sugar.cloud == before.cloud and world.sugar.tally() == before.tally()
  }
}

// How far the right half is from the stick, in centimeters.
fn gap_in(world: World) -> F32 {
  if world.parts() is [left, right] { right.stick.at.x - left.stick.at.x } else { 0 }
}

test "the halves swing, and don't jump, even if they're sent back halfway" {
  var world = torn_cloud()
  wide = gap_in(world)
  for (action, steps, least, most) in [
    (Action.close, 22, wide * 0.4, wide * 0.6),
    (Action.tear_open, 22, wide, wide),
    (:close, 59, 0, 0),
  ] {
    var last = gap_in(world)
    world.obey(action)
    for _ in 0..steps {
      world.step()
      expect (replace(edit last, gap_in(world)) - gap_in(world)).abs() < 2
    }

    expect wide > 40 and least - 0.01 <= last <= most + 0.01
  }
}

test "a cloud that's pinched on each half and closed is short by just the two tufts" {
  set_time_limit(2m)
  var world = finished_cloud(), tufts = 0
  before = world.sugar.tally()
  world.obey(:tear_open)
  run(edit world, 120)
  for half in world.parts().reversed() {
    was = copy world.sugar.cloud
    pinch_at(edit world, half.stick.at)
    taken = was.milligrams - world.sugar.cloud.milligrams
    expect 0 < taken <= 1000 and world.sugar.tally().air == taken
    for id, pile in world.sugar.cloud.piles { expect half.has(id) or pile == was.piles[id] }
    tufts += taken
    run(edit world, 30 * steps_per_second)
  }

  world.obey(:close)
  run(edit world, steps_per_second)
  expect world.sugar.tally()
    == Tally { ..before, cloud: before.cloud - tufts, bowl: before.bowl + tufts }
}

test "a wipe takes a cloud that has just closed, and its tuft, and the stick twirls on" {
  var world = torn_cloud()
  world.hand = Hand { at: world.stick.at, is_pressed: true }
  run(edit world, 10)
  world.obey(:close)
  while world.is_open_or_closing() { world.step() }
  expect world.sugar.tufts.size == 1
  world.wipe_down()
  expect world.parts().size == 1 and world.sugar.tufts.is_empty()

  run(edit world, 60)
  expect world.stick.is_twirling()
  expect world.sugar.tally() == Tally { bowl: 15_000, poured: 15_000 }
}

test "a press while the halves are closing takes no tuft, and twirls once they've met" {
  var world = torn_cloud()
  before = copy world.sugar.cloud
  world.obey(:close)
  world.hand = Hand { at: world.stick.at, is_pressed: true }
  run(edit world, 45)
  expect world.sugar.cloud == before and not world.stick.is_twirling()
  run(edit world, 15)
  expect world.stick.is_twirling()
}

test "a cloud that's opened and closed goes on growing, and both halves get the new layer" {
  set_time_limit(2m)
  var world = cloud_of_cherry_and([])
  for action in [Action.tear_open, :close] {
    world.obey(action)
    run(edit world, 120)
  }

  before = world.sugar.cloud.milligrams
  world.obey(:pour(:lemon))
  run(edit world, 15 * steps_per_second)
  world.obey(:tear_open)
  run(edit world, 120)
  expect world.sugar.cloud.milligrams > before + 2000 and world.parts().size == 2

  // Each half has 216 piles. Threads seldom reach the 24 of them that are nearest the handle.
  for half in world.parts() {
    layers = List
      .filled_by(432, id => PileId(id))
      .filter(id => half.has(id))
      .map(id => world.sugar.cloud.piles[id].wisps.map(wisp => wisp.flavor))
    expect layers.count(pile => pile.first() == some(Flavor.cherry) and pile.has(:lemon)) >= 192
  }
}
