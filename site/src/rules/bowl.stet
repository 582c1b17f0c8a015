// The sugar that has landed in the bowl.
import ./flavor { Flavor }
import ./strand { Strand, milligrams_in, weight_of }

// With more than this many milligrams lying about, the oldest strands melt into the glaze.
pub const most_litter = 2400

// The litter is oldest first. `glaze` has the milligrams of each flavor.
pub type Bowl { pub readonly litter: List<Strand> = [], pub readonly glaze: [Size; 5] = [0; 5] }

pub fn Bowl.new() -> Bowl { Bowl {} }

pub spec fn Bowl.weight(self) -> Int { weight_of(@litter) + @glaze.sum() }

pub fn Bowl.milligrams(self) -> Int {
  claim result == @weight()

  milligrams_in(@litter) + @glaze.sum()
}

pub fn Bowl.glaze_of(self, flavor: Flavor) -> Int { @glaze[Int(flavor)] }

pub fn Bowl.add(edit self, take strand: Strand) {
  claim @weight() == old @weight() + strand.specks.size

  @litter.push(strand)
}

pub fn Bowl.remove(edit self, k: Size) -> Strand {
  require k < @litter.size
  claim identical(result, old @litter[k]) and @weight() == old @weight() - result.specks.size

  @litter.remove(k)
}

// Melts one speck after another, so that a strand shortens and doesn't vanish all at once.
pub fn Bowl.melt_oldest(edit self) {
  claim @weight() == old @weight()

  excess = milligrams_in(@litter) - most_litter
  for _ in 0..excess {
    invariant @weight() == old @weight()

    if @litter.is_empty() { return }
    match @litter[0].specks.pop() {
      some(speck) => @glaze[Int(speck.flavor)] += 1
      none => @litter.remove(0)
    }
  }
}
