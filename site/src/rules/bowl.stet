// The sugar that has landed in the bowl.
import ./cloud { Wisp }
import ./fiber { Fiber }
import ./flavor { Flavor }
import ./kind { Kind }
import ./strand { Strand, amount_in, milligrams_in, weight_of }

// With more than this many milligrams lying about, the oldest strands melt into the glaze.
pub const most_litter = 2400

// A milligram as it was when it joined the glaze. One that came from the cup has no fiber.
pub data Grain { flavor: Flavor, fiber: Fiber? }

spec fn Grain.is_of(self, kind: Kind) -> Bool {
  if @fiber is some(spun) { kind.has(@flavor, spun) } else { kind == :color(@flavor) }
}

// The litter is oldest first. `glaze` has the milligrams of each flavor. `melted` has the grains
// that it was made from. That's only for proofs, and isn't stored.
pub type Bowl {
  pub readonly litter: List<Strand> = [],
  pub readonly glaze: [Size; 5] = [0; 5],
  pub readonly melted: ProofOnly<List<Grain>> = proof_only([]),
}
  claim every strand in @litter { strand.is_cold() }
  claim every flavor: Flavor {
    @glaze[Int(flavor)] == @melted.count(grain => grain.flavor == flavor)
  }
  // Nothing ever leaves the glaze.
  claim every method {
    every flavor: Flavor { @glaze_of(flavor) >= old @glaze_of(flavor) }
  }

pub fn Bowl.new() -> Bowl { Bowl {} }

pub spec fn Bowl.weight(self) -> Int { weight_of(@litter) + @glaze.sum() }

pub spec fn Bowl.amount(self, kind: Kind) -> Int {
  amount_in(@litter, kind) + @melted.count(grain => grain.is_of(kind))
}

pub fn Bowl.milligrams(self) -> Int {
  claim result == @weight()

  milligrams_in(@litter) + @glaze.sum()
}

pub fn Bowl.glaze_of(self, flavor: Flavor) -> Int { @glaze[Int(flavor)] }

pub fn Bowl.add(edit self, take strand: Strand) {
  claim @weight() == old @weight() + strand.specks.size
  claim every kind: Kind {
    kind.is_kept(old @amount(kind) + strand.amount(kind), @amount(kind))
  }

  strand.set()
  @litter.push(strand)
}

pub fn Bowl.remove(edit self, k: Size) -> Strand {
  require k < @litter.size
  claim identical(result, old @litter[k]) and @weight() == old @weight() - result.specks.size
  claim every kind: Kind { @amount(kind) == old @amount(kind) - result.amount(kind) }

  @litter.remove(k)
}

// Melts one speck after another, so that a strand shortens and doesn't vanish all at once.
pub fn Bowl.melt_oldest(edit self) {
  claim @weight() == old @weight()
  claim every kind: Kind { @amount(kind) == old @amount(kind) }

  excess = milligrams_in(@litter) - most_litter
  for _ in 0..excess {
    invariant @weight() == old @weight()

    match @litter[0].specks.pop() {
      some(speck) => @melt(speck.flavor, speck.fiber)
      none => @litter.remove(0)
    }
  }
}

// Adds one milligram to the glaze.
pub fn Bowl.melt(edit self, flavor: Flavor, fiber: Fiber?) {
  claim identical(@litter, old @litter) and @weight() == old @weight() + 1
  claim every kind: Kind {
    @amount(kind) == old @amount(kind) + Int(Grain { flavor, fiber }.is_of(kind))
  }

  @glaze[Int(flavor)] += 1
  @melted = proof_only(@melted + [Grain { flavor, fiber }])
}

pub fn Bowl.melt_strand(edit self, strand: Strand) {
  claim identical(@litter, old @litter) and @weight() == old @weight() + strand.specks.size
  claim every kind: Kind { @amount(kind) == old @amount(kind) + strand.amount(kind) }

  for speck in strand.specks { @melt(speck.flavor, speck.fiber) }
}

pub fn Bowl.melt_wisps(edit self, wisps: [Wisp]) {
  claim identical(@litter, old @litter) and @weight() == old @weight() + wisps.size
  claim every kind: Kind {
    @amount(kind) == old @amount(kind) + wisps.count(wisp => kind.has(wisp.flavor, wisp.fiber))
  }

  for wisp in wisps { @melt(wisp.flavor, wisp.fiber) }
}

pub fn Bowl.melt_litter(edit self) {
  claim @litter.is_empty() and @weight() == old @weight()
  claim every kind: Kind { @amount(kind) == old @amount(kind) }

  for strand in @litter.take() { @melt_strand(strand) }
}
