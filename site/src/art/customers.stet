// Draws the customers, who walk up from the left, wait behind the counter, and go off to the right.
import graphics { RenderPass }
import math { pi }
import shading { Vec2, abs, fract, mix, saturate, sin, smoothstep, vec2 }
import ../rules/buyer { Buyer, leaving_steps }
import ../rules/evening { Evening, walking_steps }
import ../rules/machine { step_seconds }
import ../rules/score { time_allowed }
import ../rules/treat { carrying_steps }
import ./cutouts { Cutout, placed }
import ./floss { Candy }
import ./paint { Stage }
import ./people { Bearing, Mood, coin, cutouts_of, heart, look_of }
import ./stand as display { candy_for }

// The middle of a waiting customer's head, which is between the bowl and the awning, and clear of
// the clouds on the counter.
pub const waiting_place: Vec2 = vec2(-26, -43)

const shaking_steps = 110

// These are measured from the head.
const holding_hand: Vec2 = vec2(14.5, 8)
const held_cloud: Vec2 = vec2(15.5, -3.5)

// The machine is drawn later, so nobody can cover it.
pub fn draw(edit pass: RenderPass, stage: Stage, evening: Evening, buyers: [Buyer]) {
  if not evening.is_closed() {
    cutouts.draw(edit pass, stage, next_customer(stage, evening))
  }

  for buyer in buyers {
    cutouts.draw(edit pass, stage, leaving_customer(stage, buyer))
    if buyer.treat.has_arrived() { candy_of(stage, buyer).draw(edit pass, stage) }
  }
}

// A cloud passes over the machine on its way to its buyer.
pub fn draw_handovers(edit pass: RenderPass, stage: Stage, buyers: [Buyer]) {
  for buyer in buyers {
    if not buyer.treat.has_arrived() { candy_of(stage, buyer).draw(edit pass, stage) }
  }
}

fn candy_of(stage: Stage, buyer: Buyer) -> Candy {
  candy_for(buyer.treat, place_of(stage, buyer) + held_cloud, 0.09, 0.58)
}

// Someone who's `away` by 1.0 is off the left of the picture, and by -1.0, off the right.
fn place_at(stage: Stage, away: F32) -> Vec2 {
  offstage = (stage.camera.size.x / 2 + 18) * (if away > 0 { -1 } else { 1 })
  stride = abs(sin(stage.time * 9)) * smoothstep(0, 0.05, abs(away))
  breath = sin(stage.time * 1.8) * 0.2
  vec2(mix(waiting_place.x, offstage, abs(away)), waiting_place.y + breath - stride * 1.4)
}

fn mood_in(evening: Evening) -> Mood {
  if evening.since_refusal is some(steps) and steps < shaking_steps { return :refusing }
  if evening.waited > time_allowed { :impatient } else { :hopeful }
}

fn next_customer(stage: Stage, evening: Evening) -> List<Cutout> {
  mood = mood_in(evening)
  refusal = F32(evening.since_refusal else shaking_steps) / shaking_steps
  shake = sin(refusal * pi * 8) * smoothstep(1, 0.8, refusal)
  bearing = Bearing {
    mood,
    glance: if mood is :refusing { shake * 1.6 } else { 0.6 + sin(stage.time * 0.7) * 0.3 },
    nod: shake * 0.1 + sin(stage.time * 1.1) * 0.03,
    is_blinking: fract(stage.time / 3.7) < 0.04,
    hand: if mood is :hopeful { vec2(11, 8) } else { vec2(3, 16) },
  }

  away = saturate(F32(evening.steps_away) / walking_steps)
  placed(
    cutouts_of(look_of(evening.customer()), bearing) + [coin(bearing.hand - vec2(0, 2))],
    place_at(stage, away * away * (2 - away)),
  )
}

// A buyer who paid for most of the points is pleased, and one who paid for them all jumps for joy.
fn mood_of(buyer: Buyer) -> Mood {
  if buyer.score.coins() >= 3 { :pleased } else { :let_down }
}

fn is_delighted(buyer: Buyer) -> Bool { buyer.score.coins() == score.top_price }

fn place_of(stage: Stage, buyer: Buyer) -> Vec2 {
  gone = saturate(F32(buyer.treat.age - carrying_steps) / (leaving_steps - carrying_steps))
  jump = abs(sin(saturate(F32(buyer.treat.age) / carrying_steps) * pi * 3))
  place_at(stage, -gone * gone * (2 - gone))
    - vec2(0, if is_delighted(buyer) { jump * 2 } else { 0 })
}

fn leaving_customer(stage: Stage, buyer: Buyer) -> List<Cutout> {
  mood = mood_of(buyer)
  nod = if mood is :pleased { sin(stage.time * 5) * 0.08 } else { 0.12 }
  bearing = Bearing { mood, glance: 0.9, nod, is_blinking: false, hand: holding_hand }
  var figure = cutouts_of(look_of(buyer.customer), bearing)
  if is_delighted(buyer) {
    for k in 0..3 {
      rise = fract(F32(buyer.treat.age) * step_seconds * 0.6 + F32(k) / 3)
      figure += heart(vec2(-10 - F32(k) * 1.5, 2 - rise * 12), 0.1 + sin(rise * pi) * 1.7)
    }
  }

  placed(figure, place_of(stage, buyer))
}
