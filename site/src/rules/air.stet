// The strands in flight. Each method moves sugar between the air and one other place, and claims
// that none is lost on the way.
import math { tau }
import random { Rng }
import shading { mix }
import ./bowl { Bowl }
import ./cloud { Cloud }
import ./flavor { Flavor }
import ./heat { Degrees, Form }
import ./kind { Kind }
import ./stick { Stick }
import ./strand { Feed, Strand, amount_in, milligrams_in, weight_of }
import ./winding

// This many holes in the head can be flinging sugar at once.
const holes = 7

pub type Air { pub readonly strands: List<Strand> = [] }
  // Only these catch a strand, or take in one that may be caught. Their own claims say when.
  claim every method except [snag, lift_from, add] { @caught() <= old @caught() }

pub fn Air.new() -> Air { Air {} }

pub spec fn Air.weight(self) -> Int { weight_of(@strands) }

pub spec fn Air.amount(self, kind: Kind) -> Int { amount_in(@strands, kind) }

pub spec fn Air.caught(self) -> Int { @strands.count(strand => strand.hold is :caught) }

pub spec fn Air.open_holes(self) -> Int { @strands.count(strand => strand.hold is :spinning(_)) }

pub spec fn Air.strands_of(self, form: Form) -> Int {
  @strands.count(strand => strand.form == form)
}

pub fn Air.milligrams(self) -> Int {
  claim result == @weight()

  milligrams_in(@strands)
}

pub fn Air.add(edit self, take strand: Strand) {
  claim @weight() == old @weight() + strand.specks.size
  claim every kind: Kind { @amount(kind) == old @amount(kind) + strand.amount(kind) }
  claim identical(@strands, old @strands + [strand])

  @strands.push(strand)
}

pub fn between(edit dice: Rng, low: F32, high: F32) -> F32 { mix(low, high, F32(dice.float())) }

// Starts a strand at a free hole, if the sugar is hot enough to get through it.
pub fn Air.open_hole(edit self, degrees: Degrees, edit dice: Rng) {
  claim @weight() == old @weight()
  claim every kind: Kind { @amount(kind) == old @amount(kind) }
  claim every form: Form {
    form.comes_at(degrees) or @strands_of(form) == old @strands_of(form)
  }

  claim @open_holes() == old @open_holes() + Int(degrees >= 150 and old @open_holes() < holes)

  if @strands.count(strand => strand.hold is :spinning(_)) >= holes { return }
  form = heat.form_at(degrees, dice.below(100)) else return
  @strands.push(unspun(form, edit dice))
}

fn unspun(form: Form, edit dice: Rng) -> Strand {
  claim result.specks.is_empty()

  (size, speed, range) = match form {
    :stub => (dice.between(3, 5), between(edit dice, 25, 70), between(edit dice, 0.3, 0.75))
    :thread => (dice.between(20, 38), between(edit dice, 25, 85), between(edit dice, 0.84, 0.98))
    :bead => (1, between(edit dice, 40, 75), between(edit dice, 0.7, 0.98))
  }

  feed = Feed { angle: between(edit dice, 0, tau), speed, specks_left: size }
  Strand { specks: [], form, hold: :spinning(feed), range, seed: between(edit dice, 0, 100) }
}

// Each open hole draws one speck from the cup. When that's empty, the strands break off.
pub fn Air.draw_from(edit self, edit cup: Deque<Flavor>, time: F32) {
  claim @weight() + cup.size == old @weight() + old cup.size
  claim cup.size <= old cup.size and cup.items() == (old cup).items()[old cup.size - cup.size..]
  claim every kind: Kind {
    drawn = (old cup).items()[..old cup.size - cup.size]
    @amount(kind) == old @amount(kind) + drawn.count(flavor => kind == :color(flavor))
  }

  claim old cup.size - cup.size == min(old cup.size, old @open_holes())
  claim every form: Form { @strands_of(form) == old @strands_of(form) }

  for edit strand in @strands {
    :spinning(feed) = strand.hold else continue
    match cup.pop_front() {
      some(flavor) => strand.extrude(flavor, feed, time)
      none => strand.hold = :loose
    }
  }
}

pub fn Air.drift(edit self, time: F32) {
  claim @weight() == old @weight()
  claim every kind: Kind { kind.is_kept(old @amount(kind), @amount(kind)) }
  claim every form: Form { @strands_of(form) == old @strands_of(form) }

  for edit strand in @strands { strand.drift(time) }
}

pub fn Air.drop_into(edit self, edit bowl: Bowl) {
  claim @weight() + bowl.weight() == old @weight() + old bowl.weight()
  claim every kind: Kind {
    kind.is_kept(old @amount(kind) + old bowl.amount(kind), @amount(kind) + bowl.amount(kind))
  }

  claim every form: Form { @strands_of(form) <= old @strands_of(form) }

  for k in reverse 0..@strands.size {
    if not @strands[k].has_landed() { continue }
    strand = @strands.remove(k)
    if not strand.specks.is_empty() { bowl.add(strand) }
  }
}

// The stick catches strands that touch it or its cloud.
pub fn Air.snag(edit self, cloud: Cloud, stick: Stick, edit dice: Rng) {
  claim @weight() == old @weight()
  claim every kind: Kind { @amount(kind) == old @amount(kind) }
  claim @strands.size >= old @strands.size and every k, before in old @strands {
    winding.brushes(before, cloud, stick) or identical(@strands[k], before)
  }

  claim identical(self, old self)
    or any strand in old @strands { winding.brushes(strand, cloud, stick) }
  claim before winding.catch_at(caught, at) { winding.touches(caught.specks[at].at, cloud, stick) }

  for k in reverse 0..@strands.size {
    touching = winding.touching_speck(@strands[k], cloud, stick, edit dice) else continue
    other_side = winding.catch_at(edit @strands[k], touching)
    @strands.push(other_side)
  }
}

// Each caught strand tries for one of the others.
pub fn Air.tangle(edit self, edit dice: Rng) {
  claim @weight() == old @weight()
  claim every kind: Kind { @amount(kind) == old @amount(kind) }
  claim @strands.size == old @strands.size and every k, before in old @strands {
    before.hold is :caught
      or identical(@strands[k], before)
      or any caught in old @strands { winding.tail_meets(caught, before) }
  }

  count = @strands.size
  for k in 0..count {
    invariant @weight() == old @weight() and @strands.size == count
    invariant every j, before in old @strands {
      identical(@strands[j], before)
        or if before.hold is :caught {
          j < k
        } else {
          any caught in old @strands { winding.tail_meets(caught, before) }
        }
    }

    if @strands[k].hold is not :caught { continue }
    other = dice.below(count)
    if other != k {
      @strands.edit_two(k, other, (edit caught, edit loose) => winding.tow(edit caught, edit loose))
    }
  }
}

// The stick also lifts threads that have landed. Stubs and beads stay stuck to the bowl.
pub fn Air.lift_from(edit self, edit bowl: Bowl, cloud: Cloud, stick: Stick, edit dice: Rng) {
  claim @weight() + bowl.weight() == old @weight() + old bowl.weight()
  claim every kind: Kind {
    @amount(kind) + bowl.amount(kind) == old @amount(kind) + old bowl.amount(kind)
  }

  claim before winding.catch_at(caught, at) { winding.touches(caught.specks[at].at, cloud, stick) }
  claim identical(@strands[..old @strands.size], old @strands)
  claim identical((self, bowl), (old self, old bowl)) or any k, strand in old bowl.litter {
    winding.brushes(strand, cloud, stick) and identical(bowl.litter, (old bowl.litter).without(k))
  }

  if bowl.litter.is_empty() { return }
  k = dice.below(bowl.litter.size)
  if bowl.litter[k].form is not :thread { return }
  touching = winding.touching_speck(bowl.litter[k], cloud, stick, edit dice) else return
  var strand = bowl.remove(k)
  @strands.push(winding.catch_at(edit strand, touching))
  @strands.push(strand)
}

// Reels in the strands that are caught. They slip off a stick that has stopped twirling, and a
// rough hand snaps them.
pub fn Air.wind_onto(edit self, edit cloud: Cloud, stick: Stick, edit dice: Rng) {
  claim @weight() + cloud.milligrams == old @weight() + old cloud.milligrams
  claim if not stick.is_twirling() { cloud.milligrams == old cloud.milligrams }
  claim (old cloud).is_core_of(cloud)
  claim @strands.size == old @strands.size and every k, before in old @strands {
    @strands[k].specks.size == before.specks.size
      or (@strands[k].specks.size == before.specks.size - 1
        and winding.arrives(before, cloud, stick))
  }

  claim every kind: Kind {
    kind.is_kept(old @amount(kind) + old cloud.amount(kind), @amount(kind) + cloud.amount(kind))
  }

  for edit strand in @strands {
    if strand.hold is not :caught { continue }
    if stick.is_twirling() and not dice.chance(F64(stick.roughness) * 0.04) {
      winding.reel(edit strand, edit cloud, stick)
      winding.keep_up(edit strand, cloud, stick)
    } else {
      strand.hold = :loose
    }
  }
}

// The stick has been taken away, so nothing is caught on it.
pub fn Air.let_go(edit self) {
  claim @weight() == old @weight()
  claim every kind: Kind { @amount(kind) == old @amount(kind) }
  claim @caught() == 0

  for edit strand in @strands {
    if strand.hold is :caught { strand.hold = :loose }
  }
}
