// The stick, and how the hand that holds it is moving.
import math { tau }
import shading { Vec2, clamp, direction, mix, noise, smoothstep, vec2 }
import ./cloud { Loft, PileId, Spot, airiest, tightest }
import ./heat { Form }
import ./machine { step_seconds }
import ./shape

// In radians a second.
const twirl_speed: F32 = 3.6

// `at` is the middle of the cloud. `twirl` and `roughness` run from 0.0 to 1.0, and `seed` gives
// each stick's cloud its own billows. `grip` is where the hand was a step ago, if it was twirling,
// and `pace` is its velocity of late while it was.
pub data Stick {
  at: Vec2,
  seed: F32 = 0,
  velocity: Vec2 = Vec2.zero(),
  tilt: F32 = 0,
  turn: F32 = 0,
  twirl: F32 = 0,
  roughness: F32 = 0,
  grip: Vec2? = none,
  pace: Vec2 = Vec2.zero(),
}

// Moves the stick toward the hand for one step.
pub fn Stick.follow(edit self, hand: Vec2, is_twirling: Bool) {
  @velocity = @velocity.mix((hand - @at) * 9, 0.35)
  @at += @velocity * step_seconds

  // The handle leans toward the player, and trails a little behind the tip.
  @tilt = mix(@tilt, clamp(@at.x * 0.005 + @velocity.x * 0.001, -0.5, 0.5) - 0.12, 0.1)
  @twirl = mix(@twirl, if is_twirling { 1 } else { 0 }, 0.12)
  @turn = (@turn + @twirl * twirl_speed * step_seconds).floor_mod(tau)

  // The stick may have to fly a long way to reach the hand, which is no fault of the hand's.
  stroke = if is_twirling and @grip is some(was) { hand - was } else { Vec2.zero() }
  @grip = if is_twirling { hand } else { none }
  @pace = @pace.mix(stroke / step_seconds, 0.2)
  haste = smoothstep(55, 150, min(@velocity.length(), @pace.length()))

  // A jerk counts at once, and takes a second or so to be forgiven.
  @roughness = mix(@roughness, haste, if haste > @roughness { 0.15 } else { 0.025 })
}

pub fn Stick.is_twirling(self) -> Bool { @twirl > 0.4 }

// These convert between places in the picture and places on the stick, as shape.stet has them.
pub fn Stick.to_own(self, place: Vec2) -> Vec2 { (place - @at).rotate(direction(-@tilt)) }
pub fn Stick.to_picture(self, place: Vec2) -> Vec2 { @at + place.rotate(direction(@tilt)) }

pub fn Stick.spot_of(self, place: Vec2) -> Spot { shape.spot_at(@to_own(place), @turn) }

// How airily sugar lies when it's wound onto this pile. A rough hand packs it down.
pub fn Stick.loft(self, form: Form, pile: PileId) -> Loft {
  outward = shape.spoke_of(pile, 0).outward

  // Some sides of a cloud puff up more than others, which gives it billows. The ends puff up
  // least, which keeps it round.
  billow = noise(vec2(outward.x + outward.y * 0.9, outward.z - outward.y * 0.6) * 3.1 + 7.5 + @seed)
  fluffiness =
    (1 - @roughness) * mix(0.62, 1, billow) * (1 - outward.y * outward.y * 0.15) * springiness(form)
  mix(tightest, airiest, fluffiness).to_int_clamped(tightest, airiest)
}

table springiness(form: Form) -> F32 {
  :stub   => 0.25
  :thread => 1
  :bead   => 0
}
