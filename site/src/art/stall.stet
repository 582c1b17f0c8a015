// The stall itself: a painted counter, and a striped awning with lamps under it.
import gpu
import graphics { RenderPass, Texture }
import shading {
  Quad, Rgb, Rgba, Vec2, abs, floor, fract, noise, random, rgb, sin, smoothstep, transparent, vec2,
}
import ./fair { horizon }
import ./paint { Stage, bump, hue, over }

// Fills the picture with the counter, and with the view of the fair beyond it.
pub fn draw_counter(edit pass: RenderPass, stage: Stage, beyond: Texture) {
  pass.fill(pixel => {
    (at, view) = (pixel.position_2d(), pixel.sample(beyond, pixel.uv).rgb())
    if at.y < horizon - 1 { view } else { view.mix(counter_color(at), stage.cover(horizon - at.y)) }
  })
}

fn counter_color(at: Vec2) -> Rgb {
  // The planks run toward a point far above the picture.
  nearness = at.y - horizon
  across = at.x / (nearness + 150) * 11
  plank = random(floor(across).to_int_clamped(-999, 999))
  grain = noise(vec2(across * 24, at.y * 0.05 + plank * 40)) * 0.3
    + noise(vec2(across * 70, at.y * 0.2)) * 0.15
  gap = smoothstep(0.5, 0.47, abs(fract(across) - 0.5))
  wood = rgb(0.016, 0.1, 0.12) * (0.65 + plank * 0.25 + grain) * (0.4 + gap * 0.6)

  lamplight = 0.3 + bump((at - vec2(-10, 5)).length(), 150) * 1.1
  sheen = rgb(0.1, 0.03, 0.04) * (bump(nearness, 22) * (0.4 + grain))
  edging = rgb(0.5, 0.3, 0.1) * (0.15 + bump(nearness - 0.5, 0.8) * 0.7)
  (wood * lamplight + sheen).mix(edging, smoothstep(1.7, 1.5, nearness))
}

const stripe_width: F32 = 12
const awning_depth: F32 = 5

pub fn draw_awning(edit pass: RenderPass, stage: Stage) {
  top = stage.camera.top_left.y
  pass.draw_quads(
    gpu.Buffer.of([Quad.rectangle(vec2(0, top + 12), vec2(stage.camera.size.x, 24), 0)]),
    :premultiplied,
    quad => quad,
    (pixel, _) => awning_color(pixel.position_2d() - vec2(0, top), stage),
  )
}

// `at.y` is measured from the top of the picture.
fn awning_color(at: Vec2, stage: Stage) -> Rgba {
  stripe = floor(at.x / stripe_width + 0.5)
  sway = sin(stage.time * 1.3 + stripe * 0.8) * 0.3
  in_stripe = vec2(at.x - stripe * stripe_width, max(at.y - awning_depth, 0) * (1.3 + sway * 0.2))
  edge = if at.y < awning_depth - 1 { -1 } else { in_stripe.length() - stripe_width / 2 - 0.2 }

  dye = if fract(stripe / 2) < 0.25 { rgb(0.55, 0.025, 0.07) } else { rgb(0.85, 0.7, 0.55) }
  bulge = 1 - (in_stripe.x / stripe_width).powi(2) * 1.3
  piping = smoothstep(-0.9, -0.6, edge) * smoothstep(awning_depth, awning_depth + 1, at.y)
  cloth = dye.mix(rgb(0.9, 0.55, 0.14), piping) * (bulge * (0.22 + smoothstep(-3, 10, at.y) * 0.7))
  over(lamp_color(at, stage), cloth, stage.cover(edge))
}

// One lamp hangs between each pair of scallops.
fn lamp_color(at: Vec2, stage: Stage) -> Rgba {
  number = floor(at.x / stripe_width)
  from_lamp = at - vec2((number + 0.5) * stripe_width, 11)
  color = rgb(1.3, 0.8, 0.35).mix(hue(number * 0.23), 0.45)
  brightness = 0.85 + 0.15 * sin(stage.time * 2.2 - number * 1.3)
  cord =
    stage.cover(max(abs(from_lamp.x) - (if from_lamp.y > -2.2 { 0.5 } else { 0.12 }), from_lamp.y))
  halo = (color * (bump(from_lamp.length(), 5) * 0.3 * brightness)).with_alpha(0)
  glass = color * brightness + bump(from_lamp.length(), 1.3) * 1.5
  over(over(transparent, rgb(0.03, 0.02, 0.02), cord), glass, stage.cover(from_lamp.length() - 1.2))
    + halo
}
