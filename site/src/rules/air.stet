// The strands in flight. Each method moves sugar between the air and one other place, and claims
// that none is lost on the way.
import math { tau }
import random { Rng }
import shading { mix }
import ./bowl { Bowl }
import ./flavor { Flavor }
import ./heat { Degrees, Form }
import ./strand { Feed, Strand, weight_of }

// This many holes in the head can be flinging sugar at once.
const holes = 7

pub type Air { pub readonly strands: List<Strand> = [] }

pub fn Air.new() -> Air { Air {} }

pub spec fn Air.weight(self) -> Int { weight_of(@strands) }

pub fn between(edit dice: Rng, low: F32, high: F32) -> F32 { mix(low, high, F32(dice.float())) }

// Starts a strand at a free hole, if the sugar is hot enough to get through it.
pub fn Air.open_hole(edit self, degrees: Degrees, edit dice: Rng) {
  claim @weight() == old @weight()

  if @strands.count(strand => strand.hold is :spinning(_)) >= holes { return }
  form = heat.form_at(degrees, dice.below(100)) else return
  @strands.push(unspun(form, edit dice))
}

fn unspun(form: Form, edit dice: Rng) -> Strand {
  claim result.specks.is_empty()

  (size, speed, range) = match form {
    :stub => (dice.between(3, 5), between(edit dice, 25, 70), between(edit dice, 0.3, 0.75))
    :thread => (dice.between(20, 38), between(edit dice, 25, 85), between(edit dice, 0.84, 0.98))
    :bead => (1, between(edit dice, 40, 75), between(edit dice, 0.7, 0.98))
  }

  feed = Feed { angle: between(edit dice, 0, tau), speed, specks_left: size }
  Strand { specks: [], form, hold: :spinning(feed), range, seed: between(edit dice, 0, 100) }
}

// Each open hole draws one speck from the cup. When that's empty, the strands break off.
pub fn Air.draw_from(edit self, edit cup: Deque<Flavor>, time: F32) {
  claim @weight() + cup.size == old @weight() + old cup.size
  claim cup.size <= old cup.size

  for edit strand in @strands {
    invariant @weight() + cup.size == old @weight() + old cup.size

    :spinning(feed) = strand.hold else continue
    match cup.pop_front() {
      some(flavor) => strand.extrude(flavor, feed, time)
      none => strand.hold = :loose
    }
  }
}

pub fn Air.drift(edit self, time: F32) {
  claim @weight() == old @weight()

  for edit strand in @strands { strand.drift(time) }
}

pub fn Air.drop_into(edit self, edit bowl: Bowl) {
  claim @weight() + bowl.weight() == old @weight() + old bowl.weight()

  for k in reverse 0..@strands.size {
    invariant @weight() + bowl.weight() == old @weight() + old bowl.weight()

    if not @strands[k].has_landed() { continue }
    strand = @strands.remove(k)
    if not strand.specks.is_empty() { bowl.add(strand) }
  }
}
