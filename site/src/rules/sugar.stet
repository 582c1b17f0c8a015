// All the sugar at the stall. Other modules can only move it by these methods, so the books
// balance whatever they do.
import random { Rng }
import shading { Vec2 }
import ./air { Air }
import ./book { Part }
import ./bowl { Bowl }
import ./cloud { Cloud }
import ./fiber { Length }
import ./flavor { Flavor }
import ./heat { Degrees, Form }
import ./kind { Kind }
import ./stick { Stick }
import ./tearing
import ./tuft { Tuft }
import ./winding

// Amounts are in milligrams.
pub const cup_capacity = 12_000

// The cup holds one flavor for each milligram, and the first to be poured is the first to be spun.
// Tufts count as being in the air, and `served` is the weight of all the finished clouds. `pours`
// has every milligram that was ever poured, oldest first. `finished` has the served clouds, and
// `poured_by_wipe` is how much had been poured at the last wipe. Those three are only for proofs,
// and aren't stored.
pub type Sugar {
  pub readonly poured: Size = 0,
  pub readonly cup: Deque<Flavor> = Deque(),
  pub readonly air: Air = Air(),
  pub readonly tufts: List<Tuft> = [],
  pub readonly bowl: Bowl = Bowl(),
  pub readonly cloud: Cloud = Cloud(),
  pub readonly served: Size = 0,
  pub readonly pours: ProofOnly<List<Flavor>> = proof_only([]),
  pub readonly finished: ProofOnly<List<Cloud>> = proof_only([]),
  pub readonly poured_by_wipe: ProofOnly<Size> = proof_only(0),
}
  // This counts the very specks and wisps that are moved and drawn.
  claim @poured
    == @cup.size + @air.weight() + weight_of(@tufts) + @bowl.weight() + @cloud.milligrams + @served
  claim @cup.size <= cup_capacity
  claim @served == @finished.sum(cloud => cloud.milligrams)
  // The cup holds the newest sugar in the order that it was poured, so the oldest has left first.
  claim @pours.size == @poured and @cup.items() == @pours[@poured - @cup.size..]
  claim every method except [pour] { @pours == old @pours }
  claim every method except [pour, spin, wipe] { @cup.items() == old @cup.items() }
  // Each color weighs as much outside the cup as has left it.
  claim every flavor: Flavor {
    @amount(:color(flavor)) == @pours[..@poured - @cup.size].count(grain => grain == flavor)
  }
  // A fiber that has set stays cold and keeps its length, wherever it goes.
  claim every method {
    every length: Length { @amount(:set_at(length)) >= old @amount(:set_at(length)) }
  }
  claim every method except [gather, serve, pinch, wipe] { identical(@cloud, old @cloud) }
  claim every method except [gather] { @air.caught() <= old @air.caught() }
  // What was poured before the last wipe stays in the glaze, or in clouds that were served.
  claim every method except [wipe] { @poured_by_wipe == old @poured_by_wipe }
  claim @poured_by_wipe <= @poured - @cup.size
  claim every flavor: Flavor {
    @pours[..@poured_by_wipe].count(grain => grain == flavor)
      <= @bowl.glaze_of(flavor) + @finished.sum(cloud => cloud.amount(:color(flavor)))
  }

// Wiped sugar never gets into a cloud: none has more of a color than has been poured since.
pub proof fn has_only_fresh_sugar(sugar: Sugar, flavor: Flavor) {
  claim sugar.cloud.amount(:color(flavor))
    <= sugar.pours[sugar.poured_by_wipe..].count(grain => grain == flavor)
}

// How much of a kind has been spun, wherever it is now.
pub spec fn Sugar.amount(self, kind: Kind) -> Int {
  @air.amount(kind)
    + amount_in(@tufts, kind)
    + @bowl.amount(kind)
    + @cloud.amount(kind)
    + @finished.sum(cloud => cloud.amount(kind))
}

spec fn amount_in(tufts: [Tuft], kind: Kind) -> Int { tufts.sum(tuft => tuft.amount(kind)) }

spec fn weight_of(tufts: [Tuft]) -> Int { tufts.sum(tuft => tuft.scraps.size) }

pub fn Sugar.new() -> Sugar {
  claim result.poured == 0

  Sugar {}
}

// How many milligrams are in each place.
pub data Tally {
  cup: Int = 0,
  air: Int = 0,
  bowl: Int = 0,
  cloud: Int = 0,
  served: Int = 0,
  poured: Int = 0,
}

pub fn Sugar.tally(self) -> Tally {
  claim result.cup + result.air + result.bowl + result.cloud + result.served == result.poured
  claim result.poured == @poured
  claim result.cup == @cup.size and result.air == @air.weight() + weight_of(@tufts)
  claim result.bowl == @bowl.weight() and result.cloud == @cloud.milligrams

  Tally {
    cup: @cup.size,
    air: @air.milligrams() + @tufts.sum(tuft => tuft.scraps.size),
    bowl: @bowl.milligrams(),
    cloud: @cloud.milligrams,
    served: @served,
    poured: @poured,
  }
}

// Pours as much as the cup has room for.
pub fn Sugar.pour(edit self, flavor: Flavor, milligrams: Size) {
  spec fits = min(milligrams, cup_capacity - old @cup.size)
  claim @poured == old @poured + fits and @cup.size == old @cup.size + fits
  claim @pours == old @pours + [flavor].repeat(fits)

  for _ in 0..min(milligrams, cup_capacity - @cup.size) {
    @cup.push_back(flavor)
    @poured += 1
    @pours = proof_only(@pours + [flavor])
  }
}

// Runs the machine for one step.
pub fn Sugar.spin(edit self, degrees: Degrees, time: F32, edit dice: Rng) {
  // The head only begins the strands that its heat allows. It always spins when it's hot enough to
  // melt sugar, and otherwise only finishes what it has begun.
  claim every form: Form {
    form.comes_at(degrees) or @air.strands_of(form) <= old @air.strands_of(form)
  }

  claim (@cup.size < old @cup.size)
    == (old @cup.size > 0 and (degrees >= 150 or old @air.open_holes() > 0))

  if not @cup.is_empty() { @air.open_hole(degrees, edit dice) }
  @air.draw_from(edit @cup, time)

  // What the head has just drawn comes next in the order of pouring.
  spec (gone, drawn) = (@poured - old @cup.size, old @cup.size - @cup.size)
  prove @pours[..gone + drawn] == @pours[..gone] + (old @cup).items()[..drawn]

  @air.drift(time)
  @air.drop_into(edit @bowl)
  @bowl.melt_oldest()
}

// Lets the stick gather sugar for one step.
pub fn Sugar.gather(edit self, stick: Stick, edit dice: Rng) {
  claim if not stick.is_twirling() { @cloud.milligrams == old @cloud.milligrams }

  // New sugar only goes on top, so the layers lie in the order that they were wound.
  claim (old @cloud).is_core_of(@cloud) and @cloud.milligrams >= old @cloud.milligrams

  // A stick that's clear of all the sugar catches none and gains none.
  claim if old @air.caught() == 0
      and (every strand in old @air.strands { not winding.brushes(strand, old @cloud, stick) })
      and (every strand in old @bowl.litter { not winding.brushes(strand, old @cloud, stick) }) {
    @air.caught() == 0 and @cloud.milligrams == old @cloud.milligrams
  }

  // Touching is always judged by this stick, where it is.
  claim before winding.touching_speck(stick: used) { identical(used, stick) }
  claim before winding.reel(stick: used) { identical(used, stick) }

  if stick.is_twirling() and not @cloud.is_full() {
    @air.snag(@cloud, stick, edit dice)
    @air.tangle(edit dice)
    @air.lift_from(edit @bowl, @cloud, stick, edit dice)
  }

  @air.wind_onto(edit @cloud, stick, edit dice)
}

// Whatever is caught on the stick slips off it.
pub fn Sugar.let_go(edit self) {
  claim @air.caught() == 0

  @air.let_go()
}

// Hands the cloud over, and leaves a bare stick.
pub fn Sugar.serve(edit self) -> Cloud {
  claim identical(result, old @cloud) and @cloud.milligrams == 0
  claim @served == old @served + result.milligrams
  claim @air.caught() == 0

  @air.let_go()
  @served += @cloud.milligrams
  @finished = proof_only(@finished + [@cloud])
  replace(edit @cloud, Cloud())
}

// Nothing has been poured since the last wipe, and each color that wasn't served is all in the
// glaze.
pub spec fn Sugar.is_wiped(self) -> Bool {
  @poured_by_wipe == @poured
    and @cup.is_empty()
    and @air.strands.is_empty()
    and @tufts.is_empty()
    and @bowl.litter.is_empty()
    and @cloud.milligrams == 0
    and every flavor: Flavor {
      @bowl.glaze_of(flavor) + @finished.sum(cloud => cloud.amount(:color(flavor)))
        == @pours.count(grain => grain == flavor)
    }
}

// Melts all the sugar that hasn't been served into the glaze.
pub fn Sugar.wipe(edit self) {
  claim @is_wiped() and @served == old @served

  // The cup has the last of what was poured.
  prove @pours == @pours[..@poured - @cup.size] + @cup.items()
  melt_cup(edit @cup, edit @bowl)
  melt_air(replace(edit @air, Air()), edit @bowl)
  melt_tufts(@tufts.take(), edit @bowl)
  melt_cloud(replace(edit @cloud, Cloud()), edit @bowl)
  @bowl.melt_litter()
  @poured_by_wipe = proof_only(@poured)
  prove every flavor: Flavor { @bowl.amount(:color(flavor)) == @bowl.glaze_of(flavor) }
  prove every flavor: Flavor {
    @amount(:color(flavor)) == @pours.count(grain => grain == flavor)
  }
}

fn melt_cup(edit cup: Deque<Flavor>, edit bowl: Bowl) {
  claim cup.is_empty() and bowl.weight() == old bowl.weight() + old cup.size
  claim every kind: Kind {
    bowl.amount(kind)
      == old bowl.amount(kind) + (old cup).items().count(flavor => kind == :color(flavor))
  }

  while cup.pop_front() is some(flavor) { bowl.melt(flavor, none) }
}

fn melt_air(air: Air, edit bowl: Bowl) {
  claim bowl.weight() == old bowl.weight() + air.weight()
  claim every kind: Kind {
    bowl.amount(kind) == old bowl.amount(kind) + air.amount(kind)
  }

  for strand in air.strands { bowl.melt_strand(strand) }
}

fn melt_tufts(tufts: [Tuft], edit bowl: Bowl) {
  claim bowl.weight() == old bowl.weight() + weight_of(tufts)
  claim every kind: Kind {
    bowl.amount(kind) == old bowl.amount(kind) + amount_in(tufts, kind)
  }

  for tuft in tufts { bowl.melt_wisps(tuft.scraps.map(scrap => scrap.wisp)) }
}

fn melt_cloud(cloud: Cloud, edit bowl: Bowl) {
  claim bowl.weight() == old bowl.weight() + cloud.milligrams
  claim every kind: Kind {
    bowl.amount(kind) == old bowl.amount(kind) + cloud.amount(kind)
  }

  for id, pile in cloud.piles {
    invariant bowl.weight() == old bowl.weight() + cloud.piles[..id].sum(done => done.wisps.size)

    bowl.melt_wisps(pile.wisps)
  }
}

// Pulls a tuft from the part of the cloud that's under the fingers, if any is.
pub fn Sugar.pinch(edit self, parts: [Part], fingers: Vec2) {
  claim @cloud.milligrams <= old @cloud.milligrams
  claim @cloud.is_core_of(old @cloud)
  claim old @cloud.milligrams - @cloud.milligrams <= 1000
  claim weight_of(@tufts) - old weight_of(@tufts) == old @cloud.milligrams - @cloud.milligrams

  part = tearing.part_at(@cloud, parts, fingers) else return
  stick = part.stick
  center = tearing.sugar_under(@cloud, part, stick.to_own(fingers)) else return
  scraps = tearing.tear_off(edit @cloud, part, center)
  held = tearing.middle_of(scraps, stick.turn) else panic("a pinch of sugar took none")
  middle = stick.to_picture(held) - stick.at
  @tufts.push(Tuft {
    scraps,
    at: stick.at,
    tilt: stick.tilt,
    turn: stick.turn,
    middle,
    grip: :pinched,
  })
}

// `fingers` is where they're pinched together, if they are.
pub fn Sugar.move_tufts(edit self, fingers: Vec2?, edit dice: Rng) {
  claim @cloud.milligrams == old @cloud.milligrams

  unravel(edit @tufts, edit @air, fingers, edit dice)
}

fn unravel(edit tufts: List<Tuft>, edit air: Air, fingers: Vec2?, edit dice: Rng) {
  claim weight_of(tufts) + air.weight() == old weight_of(tufts) + old air.weight()
  claim every kind: Kind {
    amount_in(tufts, kind) + air.amount(kind) == old amount_in(tufts, kind) + old air.amount(kind)
  }

  for k in reverse 0..tufts.size {
    tufts[k].move(fingers)
    tufts[k].unravel(edit air, edit dice)
    if tufts[k].scraps.is_empty() { tufts.remove(k) }
  }
}
