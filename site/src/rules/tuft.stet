// A piece that has been torn from the cloud. Once it's let go, it sinks into the bowl, and the wind
// unravels it into cold strands, which can be caught again.
import math { pi }
import random { Rng }
import shading { Vec2, direction, vec2 }
import ./air { Air, between }
import ./heat { Form }
import ./kind { Kind }
import ./machine { share_of_way_out }
import ./strand { Speck, Strand }
import ./tearing { Scrap }

pub type Grip = pinched | dropped

// The scraps keep the places that they had on the stick, so `at`, `tilt` and `turn` are those of a
// stick that's no longer there. `middle` is the offset from `at` to where the tuft is held.
pub data Tuft { scraps: List<Scrap>, at: Vec2, tilt: F32, turn: F32, middle: Vec2, grip: Grip }

pub spec fn Tuft.amount(self, kind: Kind) -> Int { tearing.amount_in(@scraps, kind) }

pub fn Tuft.move(edit self, fingers: Vec2?) {
  claim identical(@scraps, old @scraps)

  match @grip {
    :pinched => if fingers is some(place) {
      @at = @at.mix(place - @middle, 0.25)
    } else {
      @grip = :dropped
    }
    :dropped => {
      place = @at + @middle
      resting_place = vec2(place.x.clamp(-36, 36), place.y.clamp(6, 14))
      @at += (resting_place - place) * 0.025
      @tilt += 0.002
    }
  }
}

// The most sugar that the wind takes from a tuft in one strand.
table longest_run(form: Form) -> Int {
  :stub   => 4
  :thread => 16
  :bead   => 1
}

// Gives the air one strand from the outside of the tuft, if that's lying in the bowl.
pub fn Tuft.unravel(edit self, edit air: Air, edit dice: Rng) {
  claim @scraps.size + air.weight() == old @scraps.size + old air.weight()
  claim every kind: Kind {
    @amount(kind) + air.amount(kind) == old @amount(kind) + old air.amount(kind)
  }

  claim identical(air.strands[..old air.strands.size], old air.strands)
  claim every strand in air.strands[old air.strands.size..] {
    strand.is_cold() and strand.hold is :loose
  }

  center = @at + @middle
  if @grip is not :dropped or share_of_way_out(center) > 0.8 { return }
  form = @scraps.last()?.wisp.form else return
  var specks = List<Speck>()
  var place = center + direction(between(edit dice, -pi, pi)) * between(edit dice, 0, 13)
  while specks.size < longest_run(form) and @scraps.last()?.wisp.form == some(form) {
    invariant every kind: Kind {
      @amount(kind) + specks.count(speck => kind.has(speck.flavor, speck.fiber))
        == old @amount(kind)
    }

    wisp = @scraps.remove(@scraps.size - 1).wisp
    wind = machine.wind_at(place, 0)
    specks.push(Speck { at: place, velocity: wind, flavor: wisp.flavor, fiber: wisp.fiber })
    place += wind.normalize_or_zero() * wisp.fiber.centimeters()
  }

  (range, seed) = (between(edit dice, 0.7, 0.98), between(edit dice, 0, 100))
  air.add(Strand { specks, form, hold: :loose, range, seed })
}
