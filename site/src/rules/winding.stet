// How a twirling stick catches one strand, and reels it in.
import random { Rng }
import shading { Vec2 }
import ./cloud { Cloud, Wisp, are_near, pile_count }
import ./kind { Kind }
import ./machine { step_seconds }
import ./shape
import ./stick { Stick }
import ./strand { Speck, Strand, link_length }

// In centimeters a step. A strand slips off if it would have to be pulled any faster to keep up.
const reel_speed: F32 = 0.75
const fastest_pull: F32 = 8

// A strand that's further inside the outline than this is passing underneath the cloud.
const deepest_catch = 500

// The place is inside the pile that it's over, or within a centimeter of its top.
pub spec fn touches(place: Vec2, cloud: Cloud, stick: Stick) -> Bool {
  spot = stick.spot_of(place)
  spot.distance <= cloud.piles[spot.pile].height + 100
}

pub spec fn brushes(strand: Strand, cloud: Cloud, stick: Stick) -> Bool {
  any speck in strand.specks { touches(speck.at, cloud, stick) }
}

// In one step a caught speck moves with the stick, and is tugged at most 0.755 centimeters more.
spec fn is_slight(tug: Vec2) -> Bool { tug.length_squared() <= 0.57 }

spec fn tugged(speck: Speck, tug: Vec2, stick: Stick) -> Vec2 {
  speck.at + stick.velocity * step_seconds + tug
}

// The strand is caught, and one step's reeling can bring its end to touch the cloud.
pub spec fn arrives(strand: Strand, cloud: Cloud, stick: Stick) -> Bool {
  end = strand.specks.last() else return false
  strand.hold is :caught and any tug: Vec2 {
    is_slight(tug) and touches(tugged(end, tug, stick), cloud, stick)
  }
}

// Picks one speck, and returns its position in the strand if it's touching. So the more of a strand
// that brushes the cloud, the sooner it's caught.
pub fn touching_speck(strand: Strand, cloud: Cloud, stick: Stick, edit dice: Rng) -> Size? {
  claim if result is some(k) {
    k < strand.specks.size and cloud.is_touched(stick.spot_of(strand.specks[k].at))
  }

  if strand.hold is not :loose or strand.specks.is_empty() { return none }
  k = dice.below(strand.specks.size)
  spot = stick.spot_of(strand.specks[k].at)
  is_underneath = spot.distance < cloud.piles[spot.pile].height - deepest_catch
  if is_underneath or not cloud.is_touched(spot) { return none }
  k
}

// A strand that's caught at one speck is reeled in from both sides of it. This keeps one side, and
// returns the other, and each then has its caught end last.
pub fn catch_at(edit strand: Strand, k: Size) -> Strand {
  require k < strand.specks.size
  claim strand.specks.size == k + 1
    and strand.specks.size + result.specks.size == old strand.specks.size
  claim identical(strand.specks + result.specks.reversed(), old strand.specks)
  claim every kind: Kind {
    strand.amount(kind) + result.amount(kind) == old strand.amount(kind)
  }

  var specks = strand.specks.split_off(k + 1)
  specks.reverse()
  strand.hold = :caught
  Strand { specks, form: strand.form, hold: :caught, range: strand.range, seed: strand.seed }
}

// Pulls the caught end toward the cloud, and winds its speck on if that's touching.
pub fn reel(edit strand: Strand, edit cloud: Cloud, stick: Stick) {
  claim strand.specks.size + cloud.milligrams == old strand.specks.size + old cloud.milligrams
  claim (old cloud).is_core_of(cloud)
  claim every k, speck in strand.specks {
    identical(speck, Speck { ..(old strand.specks)[k], at: speck.at })
  }

  // Only the end joins the cloud, and only if it touches, and it goes on the piles where it does.
  claim identical(cloud, old cloud)
    or (old strand.specks.last() is some(end)
      and identical(strand.specks + [end], old strand.specks)
      and any tug: Vec2 {
        place = tugged(end, tug, stick)
        is_slight(tug) and touches(place, old cloud, stick) and every id in 0..pile_count {
          are_near(id, stick.spot_of(place).pile)
            or cloud.piles[id].wisps == (old cloud).piles[id].wisps
        }
      })

  claim every kind: Kind {
    kind.is_kept(
      old strand.amount(kind) + old cloud.amount(kind),
      strand.amount(kind) + cloud.amount(kind),
    )
  }

  if strand.specks.is_empty() { return }
  edit end = strand.specks[strand.specks.size - 1]
  carried = end.at + stick.velocity * step_seconds
  end.at = carried + tug_across(tie_for(carried, cloud, stick) - carried)
  spot = stick.spot_of(end.at)
  wisp = Wisp {
    flavor: end.flavor,
    form: strand.form,
    loft: stick.loft(strand.form, cloud.hollow_near(spot.pile)),
    fiber: end.fiber.cooled(),
  }

  if cloud.wind(wisp, spot) {
    strand.specks.pop()
  } else if cloud.is_touched(spot) {
    // This side of the cloud can hold no more.
    strand.hold = :loose
  }
}

// A gap that's all but closed, or that's too wide for the stall, has no direction to rely on.
fn tug_across(gap: Vec2) -> Vec2 {
  claim is_slight(result)

  length = gap.length()
  if 0.0001 <= length <= 10_000 { gap / length * min(length, reel_speed) } else { Vec2.zero() }
}

// Where a strand whose caught end is at `place` meets the cloud. One that's inside already has.
pub fn tie_for(place: Vec2, cloud: Cloud, stick: Stick) -> Vec2 {
  spot = stick.spot_of(place)
  if spot.distance <= cloud.piles[spot.pile].height { return place }
  stick.to_picture(shape.outline_toward(cloud, stick.to_own(place), stick.turn))
}

// A caught strand can't stretch to reach the cloud, so it's pulled along, or else it slips off.
pub fn keep_up(edit strand: Strand, cloud: Cloud, stick: Stick) {
  claim strand.specks.size == old strand.specks.size
  claim every kind: Kind { strand.amount(kind) == old strand.amount(kind) }

  // Nothing changes but the place of the caught end, and that only so far.
  claim every k, before in old strand.specks {
    identical(strand.specks[k], before)
      or (k == strand.specks.size - 1 and any pull: Vec2 {
        is_within_reach(pull)
          and identical(strand.specks[k], Speck { ..before, at: before.at + pull })
      })
  }

  if strand.hold is not :caught { return }
  end = strand.specks.last() else return

  // Its links leave half a fiber to spare at each end, and that's all it has to span a gap with.
  spare = link_length(strand.specks[0], end)
  pulled = end.at + pull_across(tie_for(end.at, cloud, stick) - end.at, spare)
  if (tie_for(pulled, cloud, stick) - pulled).length() <= spare + 0.01 {
    strand.specks[strand.specks.size - 1].at = pulled
  } else {
    strand.hold = :loose
  }
}

// The pull is no more than 8.01 centimeters.
spec fn is_within_reach(pull: Vec2) -> Bool { pull.length_squared() <= 64.16 }

fn pull_across(gap: Vec2, spare: F32) -> Vec2 {
  claim is_within_reach(result)

  length = gap.length()
  distance = min(length - spare, fastest_pull)
  if not (0.0001 <= distance and 0.0001 <= length <= 10_000) { return Vec2.zero() }
  way = gap / length
  prove way.length_squared() <= 1.001
  way * distance
}

// Thread sticks to thread within this many centimeters, until a streamer has this many specks.
const cling: F32 = 0.9
const longest_streamer = 70

// The free end of a caught thread sticks to a loose one that it brushes. That snaps there, and the
// part that has stuck is towed in behind.
pub fn tow(edit caught: Strand, edit loose: Strand) {
  claim caught.specks.size + loose.specks.size == old caught.specks.size + old loose.specks.size
  claim caught.specks.size == old caught.specks.size
    or (old caught.hold is :caught
      and any speck in old loose.specks { clings((old caught.specks)[0], speck) })
  claim tail_meets(old caught, old loose) or identical((caught, loose), (old caught, old loose))
  claim old loose.hold is :loose or identical((caught, loose), (old caught, old loose))
  claim identical((caught.hold, loose.hold), (old caught.hold, old loose.hold))

  // The towed specks are as they were, and go behind the free end, in their own order.
  claim any towed in 0..=old loose.specks.size {
    identical(caught.specks, (old loose.specks)[..towed] + old caught.specks)
      and identical(loose.specks, (old loose.specks)[towed..])
  }

  claim every kind: Kind {
    caught.amount(kind) + loose.amount(kind) == old caught.amount(kind) + old loose.amount(kind)
  }

  if caught.hold is not :caught or loose.hold is not :loose { return }
  if caught.form is not :thread or loose.form is not :thread { return }
  if not (0 < caught.specks.size < longest_streamer) { return }
  k = loose.specks.find_where(speck => clings(caught.specks[0], speck)) else return
  rest = loose.specks.split_off(k + 1)
  caught.specks = replace(edit loose.specks, rest) + caught.specks
}

// The free end of a caught strand is within 0.91 centimeters of some speck of the other.
pub spec fn tail_meets(caught: Strand, other: Strand) -> Bool {
  tail = caught.specks.first() else return false
  caught.hold is :caught
    and any speck in other.specks { (tail.at - speck.at).length_squared() <= 0.82 }
}

fn clings(a: Speck, b: Speck) -> Bool { (a.at - b.at).length_squared() <= cling * cling }
