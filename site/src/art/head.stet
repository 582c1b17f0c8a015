// The spinning head: a drum with a glowing band of holes, and the cup of sugar on top of it.
import gpu
import graphics { RenderPass }
import math { tau }
import shading {
  Quad, Rgb, Rgba, Vec2, abs, black, cos, direction, mix, noise, rgb, sin, smoothstep, sqrt, vec2,
}
import ../rules/flavor { Flavor }
import ../rules/heat { Degrees }
import ../rules/machine { head_radius, head_speed, slant, unflatten }
import ../rules/sugar { cup_capacity }
import ./paint { Stage, bump, color_of, over, to_ellipse }

pub const cup_center: Vec2 = vec2(0, -4.5)
const base_y: F32 = 5
const brass: Rgb = rgb(0.75, 0.45, 0.14)

// The heater is dull when the head is cold, and white hot at the top of the dial.
pub fn glow_at(degrees: Degrees) -> Rgb {
  warm = smoothstep(heat.coldest, heat.ideal, F32(degrees))
  hot = smoothstep(heat.ideal, heat.hottest, F32(degrees))
  rgb(0.1, 0.01, 0.01).mix(rgb(1.5, 0.36, 0.08), warm * warm).mix(rgb(4, 2, 0.7), hot)
}

// The heap in the cup has the next sugar to be spun at its edge, and the newest in the middle.
data Heap { radius: F32, edge: Rgb, between: Rgb, middle: Rgb }

fn heap_in(cup: Deque<Flavor>) -> Heap {
  if cup.is_empty() {
    return Heap { radius: -1, edge: black, between: black, middle: black }
  }

  Heap {
    radius: mix(0.8, head_radius - 1.3, sqrt(F32(cup.size) / cup_capacity)),
    edge: color_of(cup[0]),
    between: color_of(cup[cup.size / 2]),
    middle: color_of(cup[cup.size - 1]),
  }
}

pub fn draw(edit pass: RenderPass, stage: Stage, cup: Deque<Flavor>, glow: Rgb) {
  pass.draw_quads(
    gpu.Buffer.of([heap_in(cup)]),
    :premultiplied,
    _ => Quad.square(Vec2.zero(), 24),
    (pixel, heap) => color_at(pixel.position_2d(), stage, heap, glow),
  )
}

fn color_at(at: Vec2, stage: Stage, heap: Heap, glow: Rgb) -> Rgba {
  radii = vec2(1, slant) * head_radius
  drum = to_ellipse(at - vec2(0, at.y.clamp(cup_center.y, base_y)), radii)
  halo = (glow * (bump(unflatten(at - vec2(0, 1.5)).length(), 22) * 0.1)).with_alpha(0)
  with_drum = over(halo, drum_color(at, stage, glow), stage.cover(drum))
  top = to_ellipse(at - cup_center, radii)
  over(with_drum, cup_color(unflatten(at - cup_center), stage, heap), stage.cover(top))
}

fn drum_color(at: Vec2, stage: Stage, glow: Rgb) -> Rgb {
  sideways = (at.x / head_radius).clamp(-0.999, 0.999)
  level = at.y - sqrt(1 - sideways * sideways) * head_radius * slant
  metal = brass * (0.08 + bump(sideways + 0.4, 0.4) * 0.6 + bump(sideways - 0.7, 0.2) * 0.2)
  slots = smoothstep(-0.6, 0.6, sin((sideways.acos() - stage.time * head_speed) * 9))
  band = stage.cover(abs(level) - 1.7)
  (metal + glow * (bump(level, 5) * 0.12)).mix(glow * (0.25 + slots), band)
}

// `at` is measured from the middle of the cup, as seen from above.
fn cup_color(at: Vec2, stage: Stage, heap: Heap) -> Rgb {
  out = at.length()
  spun = at.rotate(direction(-(stage.time * head_speed).floor_mod(tau)))
  funnel =
    brass * (0.05 + out * 0.018) * (1 - at.y * 0.07 + cos(spun.y.atan2(spun.x + 0.0001) * 3) * 0.25)
  lip = brass * (0.75 - (at.x + at.y) * 0.04)

  grains = noise(spun * 3.2)
  share = (out + (grains - 0.5) * 1.2) / max(heap.radius, 0.1)
  sugar = heap.middle
    .mix(heap.between, smoothstep(0.45, 0.55, share))
    .mix(heap.edge, smoothstep(0.75, 0.85, share))
  lit = sugar * (0.6 + grains * 0.45 - (at.x + at.y) * 0.025) + smoothstep(0.85, 0.95, grains) * 0.5
  funnel
    .mix(lit, stage.cover(out + grains * 0.5 - heap.radius))
    .mix(lip, stage.cover(head_radius - 1.1 - out))
}
