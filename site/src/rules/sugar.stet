// All the sugar at the stall. Other modules can only move it by these methods, so the books
// balance whatever they do.
import random { Rng }
import ./air { Air }
import ./bowl { Bowl }
import ./cloud { Cloud }
import ./flavor { Flavor }
import ./heat { Degrees }
import ./stick { Stick }

// Amounts are in milligrams.
pub const cup_capacity = 12_000

// The cup holds one flavor for each milligram, and the first to be poured is the first to be spun.
pub type Sugar {
  pub readonly poured: Size = 0,
  pub readonly cup: Deque<Flavor> = Deque(),
  pub readonly air: Air = Air(),
  pub readonly bowl: Bowl = Bowl(),
  pub readonly cloud: Cloud = Cloud(),
}
  // These aren't running totals. They count the very specks and wisps that are moved and drawn.
  claim @poured == @cup.size + @air.weight() + @bowl.weight() + @cloud.milligrams
  claim @cup.size <= cup_capacity

pub fn Sugar.new() -> Sugar {
  claim result.poured == 0

  Sugar {}
}

// How many milligrams are in each place.
pub data Tally { cup: Int = 0, air: Int = 0, bowl: Int = 0, cloud: Int = 0, poured: Int = 0 }

pub fn Sugar.tally(self) -> Tally {
  claim result.cup + result.air + result.bowl + result.cloud == result.poured
  claim result.poured == @poured

  Tally {
    cup: @cup.size,
    air: @air.milligrams(),
    bowl: @bowl.milligrams(),
    cloud: @cloud.milligrams,
    poured: @poured,
  }
}

// Pours as much as the cup has room for.
pub fn Sugar.pour(edit self, flavor: Flavor, milligrams: Size) {
  spec fits = min(milligrams, cup_capacity - old @cup.size)
  claim @poured == old @poured + fits and @cup.size == old @cup.size + fits

  for _ in 0..min(milligrams, cup_capacity - @cup.size) {
    @cup.push_back(flavor)
    @poured += 1
  }
}

// Runs the machine for one step.
pub fn Sugar.spin(edit self, degrees: Degrees, time: F32, edit dice: Rng) {
  claim @poured == old @poured

  if not @cup.is_empty() { @air.open_hole(degrees, edit dice) }
  @air.draw_from(edit @cup, time)
  @air.drift(time)
  @air.drop_into(edit @bowl)
  @bowl.melt_oldest()
}

// Lets the stick gather sugar for one step.
pub fn Sugar.gather(edit self, stick: Stick, edit dice: Rng) {
  claim @poured == old @poured
  claim if not stick.is_twirling() { @cloud.milligrams == old @cloud.milligrams }

  if stick.is_twirling() and not @cloud.is_full() {
    @air.snag(@cloud, stick, edit dice)
    @air.lift_from(edit @bowl, @cloud, stick, edit dice)
  }

  @air.wind_onto(edit @cloud, stick, edit dice)
}
