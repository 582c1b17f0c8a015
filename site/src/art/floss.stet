// Draws cotton candy, and the paper cone that it's wound on.
import gpu
import graphics { RenderPass }
import shading {
  Quad, Rgb, Rgba, Vec2, abs, black, direction, fract, mix, noise, rgb, saturate, sin, smoothstep,
  sqrt, vec2, white,
}
import ../rules/book { Part }
import ../rules/cloud { Cloud }
import ../rules/shape { tip_half_length, tip_radius }
import ../rules/tuft { Tuft }
import ./flakes { Flake, Pose }
import ./paint { Stage, bump }

const cone_length: F32 = 50
const handle_radius: F32 = 2.3

// A cloud on its cone, ready to draw. The cone goes between the flakes behind it and those in
// front.
pub type Candy { behind: gpu.Buffer<Flake>, cone: gpu.Buffer<Pose>, in_front: gpu.Buffer<Flake> }

pub fn Candy.of(cloud: Cloud, parts: [Part], scale: F32) -> Candy {
  on_cone = flakes.of_cloud(cloud, parts[0], scale)
  swung_out = parts[1..].flat_map(part => flakes.of_cloud(cloud, part, scale))
  split = on_cone.partition_point(flake => flake.at.z < 0)
  Candy {
    behind: gpu.Buffer.of(on_cone[..split]),
    cone: gpu.Buffer.of([Pose.of(parts[0].stick, scale)]),
    in_front: gpu.Buffer.of(on_cone[split..] + swung_out),
  }
}

pub fn Candy.draw(self, edit pass: RenderPass, stage: Stage) {
  draw_flakes(edit pass, stage, @behind)
  pass.draw_quads(
    @cone,
    :alpha,
    cone => cone_quad(cone),
    (pixel, cone) => cone_color(pixel.position_2d(), stage, cone),
  )
  draw_flakes(edit pass, stage, @in_front)
}

pub fn draw_tuft(edit pass: RenderPass, stage: Stage, tuft: Tuft) {
  draw_flakes(edit pass, stage, gpu.Buffer.of(flakes.of_tuft(tuft)))
}

fn draw_flakes(edit pass: RenderPass, stage: Stage, back_to_front: gpu.Buffer<Flake>) {
  pass.draw_quads(
    back_to_front,
    :alpha,
    flake => quad_for(flake),
    (pixel, flake) => if flake.texture is :syrup {
      bead_color(pixel.position_2d(), stage, flake)
    } else {
      fluff_color((pixel.uv * 2 - 1).length(), pixel.position_2d(), stage, flake)
    },
  )
}

// The shadow sets a cloud apart from the threads that pass under it.
pub fn draw_shadow(edit pass: RenderPass, at: Vec2, radius: F32) {
  pass.draw_quads(
    gpu.Buffer.of([Quad.square(at + vec2(0.2, 0.4) * radius, radius * 1.5)]),
    :alpha,
    quad => quad,
    (pixel, _) => black.with_alpha(smoothstep(0.5, 0.2, (pixel.uv - 0.5).length()) * 0.55),
  )
}

// Flakes near the outline are seen edge on, so they're narrow.
fn quad_for(flake: Flake) -> Quad {
  outward = (flake.facing.xy() + 0.0001).normalize_or_zero()
  Quad {
    center: flake.at.xy(),
    across: outward.perpendicular() * flake.radius,
    down: outward * (flake.radius * flake.flatness),
  }
}

// Light bounces about inside spun sugar, so its shadows are a deeper color and never gray.
fn lit(flake: Flake) -> Rgb {
  deep = flake.color * flake.color.mix(white, 0.25) * rgb(0.62, 0.46, 0.66)
  pale = flake.color.mix(white, 0.1 + 0.2 * flake.airiness)
  rim = (1 - abs(flake.facing.z)).powi(3) * 0.16 * flake.airiness
  deep.mix(pale, flake.light * mix(0.5, 1, flake.airiness)) + pale * rim
}

// The hairs run round the stick, give or take, and follow the outline when they're near it.
fn hair_direction(flake: Flake) -> Vec2 {
  tangent = flake.facing.xy().perpendicular() * (if flake.facing.y < 0 { 1 } else { -1 })
  heading = vec2(flake.facing.z.powi(2) + 0.001, 0).mix(tangent, 1 - abs(flake.facing.z))
  heading.normalize_or_zero().rotate(direction(fract(flake.seed * 31) * 1.3 - 0.65))
}

// `out` is 0.0 at the middle of the flake, and 1.0 at its edge.
fn fluff_color(out: F32, at: Vec2, stage: Stage, flake: Flake) -> Rgba? {
  if out > 1 { return none }
  heading = hair_direction(flake)
  grain = (at - flake.at.xy()).rotate(vec2(heading.x, -heading.y))
  own = flake.seed * 97
  curl = noise(grain * (1.4 / flake.radius) + own)
  across = grain.y + curl * flake.radius * 0.5

  // Hairs that would be finer than a pixel are spaced out, so that they don't sparkle.
  fineness = min(7, 0.75 / stage.pixel)
  hairs = smoothstep(0.62, 1, noise(vec2(grain.x * 0.12 + own, across * fineness)))
  body = smoothstep(0.95, 0, out + (curl - 0.5) * 0.5) * smoothstep(1, 0.8, out)
  thickness = if flake.texture is :gauze { 0.2 } else { mix(0.9, 0.55, flake.airiness) }
  alpha = body * thickness + hairs * smoothstep(1, 0.45, out) * 0.3
  (lit(flake) * (0.95 + curl * 0.06) + hairs * 0.075).with_alpha(saturate(alpha))
}

fn bead_color(at: Vec2, stage: Stage, flake: Flake) -> Rgba? {
  radius = flake.radius * (0.2 + flake.seed * 0.25)
  from_center = (at - flake.at.xy()) / radius
  syrup = flake.color * flake.color * (0.25 + bump((from_center - 0.35).length(), 1) * 0.6)
  (syrup + bump((from_center + 0.35).length(), 0.4)).with_alpha(
    stage.cover((from_center.length() - 1) * radius)
  )
}

fn cone_quad(cone: Pose) -> Quad {
  to_handle = vec2(0, cone_length * cone.scale).rotate(direction(cone.tilt))
  Quad.stroke(cone.at, cone.at + to_handle, 6 * cone.scale)
}

// The stripes wind round the cone, so they show it twirling.
fn cone_color(at: Vec2, stage: Stage, cone: Pose) -> Rgba {
  place = (at - cone.at).rotate(direction(-cone.tilt)) / cone.scale
  radius = mix(tip_radius, handle_radius, saturate(place.y / cone_length))
  past_end = place.y - place.y.clamp(-tip_half_length, cone_length)
  sideways = (place.x / radius).clamp(-0.999, 0.999)
  stripe = smoothstep(-0.15, 0.15, sin((sideways.acos() - cone.turn) * 2 + place.y * 0.7) - 0.2)
  paper = rgb(0.92, 0.86, 0.78).mix(rgb(0.7, 0.04, 0.12), stripe)
  light = 0.25 + sqrt(1 - sideways * sideways) * 0.55 - sideways * 0.2
  (paper * light).with_alpha(
    stage.cover((vec2(place.x, past_end * 1.6).length() - radius) * cone.scale)
  )
}
