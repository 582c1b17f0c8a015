// The machine's bowl: dark spun steel inside, so that pale threads show, and red enamel outside.
import gpu
import graphics { RenderPass }
import shading {
  Quad, Rgb, Rgba, Vec2, abs, black, cos, fract, gray, noise, rgb, sin, smoothstep, sqrt,
  transparent, vec2,
}
import ../rules/machine { bowl_radius, slant, unflatten }
import ./glaze { Glaze }
import ./paint { Stage, bump, over, to_ellipse }

const depth: F32 = 12
const rim: F32 = 2.2
const floor_radius: F32 = 47
const floor_center: Vec2 = vec2(0, 7.5)

// `glow` is the light that the heater casts.
data Look { glow: Rgb, glaze: Glaze }

pub fn draw(edit pass: RenderPass, stage: Stage, glow: Rgb, glaze: Glaze) {
  pass.draw_quads(
    gpu.Buffer.of([Look { glow, glaze }]),
    :premultiplied,
    _ => Quad.rectangle(vec2(0, 10), vec2(150, 96), 0),
    (pixel, look) => color_at(pixel.position_2d(), stage, look),
  )
}

fn color_at(at: Vec2, stage: Stage, look: Look) -> Rgba {
  opening = to_ellipse(at, vec2(1, slant) * bowl_radius)
  outer = vec2(1, slant) * (bowl_radius + 1)
  shadow = smoothstep(9, -5, to_ellipse(at - vec2(2, depth + 2), outer))
  side = to_ellipse(at - vec2(0, at.y.clamp(0, depth)), outer)

  var color = black.with_alpha(shadow * 0.75)
  if side < 1 and opening > 0 { color = over(color, enamel(at, stage), stage.cover(side)) }
  if opening < 1 {
    color = over(color, steel(at, look), stage.cover(opening - 0.5))
  }

  across_rim = opening / rim * 2 - 1
  over(color, chrome(at, across_rim), stage.cover((abs(across_rim) - 1) * rim / 2))
}

fn steel(at: Vec2, look: Look) -> Rgb {
  on_floor = unflatten(at - floor_center)
  (out, angle) = (on_floor.length(), on_floor.y.atan2(on_floor.x + 0.0001))

  // The lathe has left fine rings, which smear each lamp into a spoke.
  rings = 0.7 + noise(vec2(out * 2.6, 0.5)) * 0.35 + noise(vec2(out * 0.4, 3.5)) * 0.25
  spokes = rgb(0.05, 0.036, 0.06) * abs(cos(angle + 0.9)).powi(14)
    + rgb(0.012, 0.03, 0.05) * abs(cos(angle - 0.6)).powi(24)
  heater = look.glow * (26 / (30 + out * out))
  floor = (rgb(0.013, 0.012, 0.028) + spokes + heater) * rings

  // The wall reflects the string of lamps as upright streaks.
  streaks = noise(vec2(at.x / (bowl_radius + 14 - abs(at.x) * 0.6) * 11, 0.5)).powi(3)
  wall = (rgb(0.018, 0.016, 0.036) + rgb(0.11, 0.065, 0.085) * streaks + look.glow * 0.008)
    * (0.25 + smoothstep(floor_radius, floor_radius + 18, out)) * rings
  bare = floor.mix(wall, smoothstep(-0.8, 0.8, out - floor_radius))
    * (1 - bump(out - floor_radius, 5) * 0.45)
  look.glaze.over(bare, on_floor, floor_radius - out)
}

// `across` runs from -1.0 at the rim's inner edge to 1.0 at its outer one.
fn chrome(at: Vec2, across: F32) -> Rgb {
  around = unflatten(at).normalize_or_zero()
  facing_up = -across * around.y
  glints = noise(around * 5 + 9).powi(3) * bump(facing_up - 0.3, 0.6)
  (rgb(0.1, 0.09, 0.14) + rgb(0.4, 0.33, 0.36) * smoothstep(-0.5, 0.7, facing_up))
      * (1.05 - across * across * 0.7)
    + rgb(1.6, 1.2, 0.9) * glints
}

// Cream scallops hang from the rim, and a row of lamps chases round under them.
fn enamel(at: Vec2, stage: Stage) -> Rgb {
  sideways = (at.x / (bowl_radius + 1)).clamp(-0.999, 0.999)
  facing = sqrt(1 - sideways * sideways)
  down = at.y - facing * (bowl_radius + 1) * slant
  panel = sideways.asin() * 7
  in_panel = vec2((fract(panel) - 0.5) * 8.4, down)

  scallop = stage.cover((in_panel - vec2(0, 1)).length() - 4.1)
  trim = stage.cover(abs(down - depth + 0.9) - 0.4)
  paint = rgb(0.5, 0.02, 0.06).mix(rgb(0.8, 0.66, 0.52), scallop).mix(rgb(0.8, 0.5, 0.12), trim)
  light =
    (0.15 + facing * facing * 0.5 + bump(sideways + 0.35, 0.25) * 0.3) * smoothstep(-1, 4, down)

  to_lamp = vec2((fract(panel + 0.5) - 0.5) * 8.4, down - 7.2).length()
  is_lit = 0.6 + 0.4 * sin((panel + 0.5).floor() * 1.6 + stage.time * 4)
  lamp = rgb(1.6, 1, 0.4) * (stage.cover(to_lamp - 0.85) + bump(to_lamp, 3.5) * 0.25) * is_lit
  paint * light + lamp
}
