import shading { vec2 }
import ./helpers { cold_thread, halves_of, has_one_near, layered_cloud, places_of, places_on }
import ./fiber { Fiber }
import ./strand { Speck, Strand }
import ./machine { step_seconds }

fn run_machine(edit sugar: Sugar, degrees: Degrees, steps: Int) {
  var dice = random.new(1)
  for step in 0..steps { sugar.spin(degrees, F32(step) * step_seconds, edit dice) }
}

test "the cup takes no more than it holds" {
  var sugar = Sugar()
  sugar.pour(:mint, 9000)
  sugar.pour(:lemon, 9000)
  expect sugar.poured == 12_000 and sugar.cup.count(flavor => flavor == :lemon) == 3000
}

test "the first sugar poured is the first to be spun" {
  var sugar = Sugar()
  sugar.pour(:mint, 500)
  sugar.pour(:lemon, 500)
  run_machine(edit sugar, 182, 30)
  spun = sugar.air.strands.flat_map(strand => strand.specks)
  expect spun.size > 100 and spun.all(speck => speck.flavor == :mint)
}

test "a cold head spins nothing" {
  var sugar = Sugar()
  sugar.pour(:mint, 500)
  run_machine(edit sugar, 149, 60)
  expect sugar.cup.size == 500
}

test "the heat decides whether stubs, threads or beads fly" {
  for (degrees, form, fewest, most) in [
    (155, Form.stub, 3, 5),
    (182, :thread, 20, 38),
    (215, :bead, 1, 1),
  ] {
    var sugar = Sugar()
    sugar.pour(:mint, 2000)
    run_machine(edit sugar, degrees, 60)
    flying = sugar.air.strands.filter(strand => strand.hold is :loose)
    expect flying.size >= 5
    expect flying.all(strand => strand.form == form and fewest <= strand.specks.size <= most)
  }
}

test "sugar that nobody catches ends in the bowl, where the oldest melts into a glaze" {
  var sugar = Sugar()
  sugar.pour(:mint, 500)
  sugar.pour(:lemon, 2500)
  run_machine(edit sugar, 182, 1500)
  expect sugar.cup.is_empty() and sugar.air.strands.is_empty()
  expect sugar.bowl.milligrams() == 3000 and sugar.bowl.glaze.sum() == 600
  expect sugar.bowl.glaze_of(:mint) > 250 and sugar.bowl.glaze_of(:cherry) == 0
}

test "a tuft stays whole between the fingers, and unravels into cold threads once it's dropped" {
  var sugar = Sugar { poured: 8640, cloud: layered_cloud([:cherry, :mint]) }, dice = random.new(1)
  sugar.pinch([Part { stick: Stick { at: vec2(0, -20) } }], vec2(2, -22))
  torn = 8640 - sugar.cloud.milligrams
  for _ in 0..100 { sugar.move_tufts(vec2(30, -40), edit dice) }
  expect torn > 100 and sugar.tufts[0].scraps.size == torn
  expect (sugar.tufts[0].at + sugar.tufts[0].middle - vec2(30, -40)).length() < 0.1

  for _ in 0..400 { sugar.move_tufts(none, edit dice) }
  expect sugar.tufts.is_empty() and sugar.air.milligrams() == torn
  expect sugar.air.strands.all(strand => strand.specks.all(speck => not speck.fiber.is_warm()))
}

test "a wipe melts the sugar from every place into the glaze, in its own colors" {
  var sugar = Sugar { poured: 8640, cloud: layered_cloud([:cherry, :mint]) }
  sugar.pinch([Part { stick: Stick { at: vec2(0, -20) } }], vec2(2, -22))
  sugar.pour(:lemon, 4000)
  sugar.pour(:grape, 500)
  run_machine(edit sugar, each(155, 182, 215), 300)
  expect sugar.cup.size > 500 and sugar.tufts.size == 1
  expect sugar.air.milligrams() > 0 and sugar.bowl.litter.size > 0

  sugar.wipe()
  expect sugar.tally() == Tally { bowl: 13_140, poured: 13_140 }
  expect sugar.bowl.glaze == [4320, 4000, 4320, 0, 500]
  expect sugar.air.strands.is_empty() and sugar.tufts.is_empty() and sugar.bowl.litter.is_empty()
}

// Which part of a cloud is pinched.
type Side = whole | left | right

fn expect_tufts_from(pinches: [(i8, i8)], turn: u8, side: Side) {
  var sugar = Sugar { poured: 12_960, cloud: layered_cloud([:cherry, :mint, :grape]) }
  var dice = random.new(1)
  stick = Stick { at: vec2(-25, -22), tilt: -0.25, turn: F32(turn) / 40 }
  parts = if side is :whole { [Part { stick }].list() } else { halves_of(sugar.cloud, stick) }
  aimed_at = parts[Int(side is :right)]
  for (x, y) in pinches {
    (before, fingers) = (copy sugar.cloud, aimed_at.stick.at + vec2(F32(x), F32(y)) / 6)
    sugar.pinch(parts, fingers)
    taken = before.milligrams - sugar.cloud.milligrams
    expect taken <= 1000
    if parts.any(part => has_one_near(places_on(part, before), fingers, 3)) { expect taken > 0 }
    if taken == 0 { continue }

    // The tuft hasn't moved yet, so its wisps are where the bite is.
    newest = sugar.tufts.size - 1
    expect has_one_near(places_of(sugar.tufts[newest]), fingers, 4)
    for id, pile in sugar.cloud.piles {
      expect pile.wisps == before.piles[id].wisps[..pile.wisps.size]
    }

    // It's all from one half, which is the one that the fingers are on.
    scraps = sugar.tufts[newest].scraps
    expect parts.any(part => scraps.all(scrap => part.has(scrap.pile)))
    if has_one_near(places_on(aimed_at, before), fingers, 1) { expect aimed_at.has(scraps[0].pile) }

    for _ in 0..20 { sugar.move_tufts(fingers, edit dice) }
    expect has_one_near(places_of(sugar.tufts[newest]), fingers, 1)
  }
}

test "wherever fingers close on sugar, they get a tuft from the top of the piles there" (
  pinches: [(i8, i8); 6],
  turn: u8,
  side: Side,
) {
  expect_tufts_from(pinches, turn, side)
}

test "a pinch in a deep bite starts with sugar that it can reach, and not what lies far behind" {
  expect_tufts_from([(2, -44), (13, -50), (0, 0), (0, 0), (20, -54), (20, -54)], 98, :whole)
}

test "a thread that lands while it's warm has set by the time that the stick picks it up" {
  var sugar = Sugar(), dice = random.new(1)
  specks = List.filled_by(10, k => Speck {
    at: vec2(50, F32(k) * 0.4),
    velocity: Vec2.zero(),
    flavor: :mint,
    fiber: Fiber.molten(50),
  })

  sugar.air.add(Strand { specks, form: :thread, hold: :loose, range: 0.84, seed: 0 })
  run_machine(edit sugar, 182, 600)
  expect sugar.bowl.milligrams() == 10
  landed = sugar.bowl.litter[0].specks.map(speck => speck.fiber.length)

  for step in 0..20 {
    sugar.gather(Stick { at: vec2(50 - F32(step), 0), twirl: 1 }, edit dice)
    sugar.spin(182, 0, edit dice)
  }

  lifted = sugar.air.strands.flat_map(strand => strand.specks).map(speck => speck.fiber)
    + sugar.cloud.piles.flat_map(pile => pile.wisps).map(wisp => wisp.fiber)
  expect lifted.map(fiber => fiber.length).sorted() == landed.sorted()
  expect not lifted.any(fiber => fiber.is_warm())
}

// The threads run to the left, and so toward the stick.
test "a thread that's far from the stick is taken in tow, if it touches the tail of a caught one" {
  for (gap, left) in [(F32(0.5), 0), (1.5, 20)] {
    var air = Air(), dice = random.new(1)
    air.add(cold_thread(vec2(9, 0), :caught, size: 20, spacing: -0.4))
    air.add(cold_thread(vec2(17.2, gap), :loose, size: 20, spacing: -0.4))
    var sugar = Sugar { poured: 40, pours: proof_only([Flavor.mint].repeat(40)), air }
    for _ in 0..10 { sugar.gather(Stick { at: Vec2.zero(), twirl: 1 }, edit dice) }
    [caught, loose] = sugar.air.strands else panic("the stick has caught one itself")
    expect caught.hold is :caught and loose.hold is :loose and loose.specks.size == left
  }
}

test "a rough hand snaps caught threads, and a gentle one doesn't" {
  for (roughness, fewest, most) in [(F32(0), 0, 0), (1, 8, 30)] {
    var air = Air(), cloud = Cloud(), dice = random.new(1)
    for _ in 0..100 {
      air.add(cold_thread(vec2(9, 0), :caught, size: 20, spacing: -0.4))
    }

    stick = Stick { at: Vec2.zero(), twirl: 1, roughness }
    for _ in 0..5 { air.wind_onto(edit cloud, stick, edit dice) }
    expect fewest <= air.strands.count(one => one.hold is :loose) <= most
  }
}
