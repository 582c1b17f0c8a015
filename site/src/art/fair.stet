// The fairground behind the stall, at dusk. It's drawn small, which leaves it out of focus.
import graphics { RenderPass }
import math { tau }
import shading {
  Rgb, Vec2, abs, black, direction, floor, fract, noise, random, rgb, round, sin, smoothstep, vec2,
}
import ./paint { Stage, bump, hue }

pub const horizon: F32 = -14
const silhouette: Rgb = rgb(0.02, 0.008, 0.04)
const lamp: Rgb = rgb(1.3, 0.75, 0.28)

pub fn draw(edit pass: RenderPass, stage: Stage) {
  pass.fill(pixel => {
    at = pixel.position_2d()
    if at.y > horizon + 3 { return black }
    with_wheel = ferris_wheel(sky(at, stage), at - vec2(-50, -41), stage)
    tent(with_wheel, at - vec2(56, horizon), stage) + far_lamps(at, stage.time)
  })
}

fn sky(at: Vec2, stage: Stage) -> Rgb {
  up = horizon - at.y
  dusk = rgb(0.34, 0.075, 0.07)
    .mix(rgb(0.05, 0.014, 0.085), smoothstep(-8, 24, up))
    .mix(rgb(0.006, 0.007, 0.035), smoothstep(10, 62, up))
  haze = smoothstep(0.45, 0.9, noise(vec2(at.x * 0.018 + stage.time * 0.01, at.y * 0.16)))

  // Each square of the sky has one star somewhere in it.
  square = (at / 9).map(floor)
  key = (square.x * 57 + square.y * 131).to_int_clamped(-99_999, 99_999)
  to_star = (at - (square + vec2(random(key), random(key + 7)) * 0.8 + 0.1) * 9).length()
  twinkle = random(key + 3).powi(3) * (0.7 + 0.3 * sin(stage.time * 2 + square.x * 5))
  dusk * (1 + haze * 0.5) + bump(to_star, 0.6) * twinkle * smoothstep(22, 50, up)
}

const wheel_radius: F32 = 24
const cabins = 14

// `at` is measured from the hub.
fn ferris_wheel(behind: Rgb, at: Vec2, stage: Stage) -> Rgb {
  out = at.length()
  if out > wheel_radius + 12 { return behind }
  turn = stage.time * 0.06
  spoke = round((at.y.atan2(at.x + 0.0001) - turn) / tau * cabins)
  outward = direction(spoke / cabins * tau + turn)
  off_spoke = abs(at.cross(outward))

  hoops = min(abs(out - wheel_radius), abs(out - wheel_radius * 0.62))
  frame = min(hoops, max(off_spoke, out - wheel_radius)) - 0.2
  legs = max(abs(abs(at.x) - at.y * 0.36) - 0.6, -at.y)
  in_cabin = at - outward * wheel_radius - vec2(0, 2)
  cabin = stage.cover((in_cabin * vec2(1, 1.15)).length() - 2.1)
  cabin_color = hue(spoke * 2 / cabins) * (0.12 + smoothstep(0.5, -0.5, in_cabin.y) * 0.4)

  // Waves of color run out along the bulbs on each spoke.
  to_bulb = vec2((fract(out / 2.6) - 0.5) * 2.6, off_spoke).length()
  wave = 0.55 + 0.45 * sin(out * 0.25 - stage.time * 1.8)
  bulbs = (bump(to_bulb, 0.8) * 0.9 + bump(off_spoke, 3) * 0.07) * wave
    * smoothstep(1, -1, out - wheel_radius)
  lit = behind.mix(silhouette, stage.cover(min(frame, legs)) * 0.8)
    + hue(out * 0.012 - stage.time * 0.04) * bulbs
    + lamp * (bump(out - wheel_radius, 0.9) * 0.3 + bump(out, 3))
  lit.mix(cabin_color, cabin)
}

// A big top, with lamps along its eaves. `at` is measured from the middle of its foot.
fn tent(behind: Rgb, at: Vec2, stage: Stage) -> Rgb {
  (up, eaves) = (-at.y, F32(13))
  half_width = if up < eaves { 24 } else { 27 * ((eaves - up) * 0.13).exp() - 2 }
  stripe = smoothstep(-0.3, 0.3, sin(at.x / max(half_width, 0.1) * 17))
  lighting = if up < eaves {
    0.25 + bump(at.x, 26) * 0.5
  } else {
    0.2 + bump(up - eaves, 14) * 0.45
  }

  canvas = rgb(0.24, 0.015, 0.05).mix(rgb(0.36, 0.2, 0.2), stripe) * lighting

  flutter = sin(at.x * 1.2 - stage.time * 5) * at.x * 0.1
  flag = max(abs(up - 35.5 + flutter) - (1.3 - at.x * 0.22), -at.x)
  pole = max(abs(at.x) - 0.15, up - 37)
  to_lamp = vec2((fract(at.x / 3) - 0.5) * 3, up - eaves).length()
  behind
      .mix(rgb(0.4, 0.2, 0.05), stage.cover(min(flag, pole)))
      .mix(canvas, stage.cover(abs(at.x) - half_width))
    + lamp * ((bump(to_lamp, 0.9) + bump(up - eaves, 4) * 0.06) * smoothstep(26, 24, abs(at.x)))
}

// The lamps of other stalls, blurred into discs.
fn far_lamps(at: Vec2, time: F32) -> Rgb {
  var light = black
  for row in 0..3 {
    spacing = 7 + F32(row) * 2.3
    column = floor(at.x / spacing)
    key = (column.to_int_clamped(-999, 999) * 3 + row) * 4
    center =
      vec2((column + 0.3 + random(key) * 0.4) * spacing, horizon - 1 - random(key + 1).powi(2) * 13)
    disc =
      smoothstep(0.25, -0.25, (at - center).length() - spacing * (0.1 + random(key + 2) * 0.15))
    light += lamp.mix(hue(random(key + 3)), 0.55)
      * (disc * (0.13 + 0.08 * sin(time * 0.8 + column * 7)))
  }

  light
}
