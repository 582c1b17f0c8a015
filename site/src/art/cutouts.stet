// Simple shapes, which are laid one on another to make the people behind the counter.
import gpu
import graphics { RenderPass }
import shading { Quad, Rgb, Rgba, Vec2, abs, direction, mix, rgb, smoothstep, vec2 }
import ./fair { horizon }
import ./paint { Stage, to_ellipse, to_rounded_box }

// A dome is the top half of an oval. A curve is a line whose middle sags by the cutout's height,
// which may be negative.
pub type Outline = oval | dome | slab | peak | curve

// `size` is half the width and half the height. With no `relief`, it's as flat as paint.
pub data Cutout {
  outline: Outline,
  at: Vec2,
  size: Vec2,
  color: Rgb,
  tilt: F32 = 0,
  relief: F32 = 1,
}

pub fn cut(outline: Outline, at: Vec2, size: Vec2, color: Rgb, tilt: F32 = 0) -> Cutout {
  Cutout { outline, at, size, color, tilt }
}

pub fn flat(outline: Outline, at: Vec2, size: Vec2, color: Rgb, tilt: F32 = 0) -> Cutout {
  Cutout { outline, at, size, color, tilt, relief: 0 }
}

// Turns some cutouts about their origin, and moves that to `at`.
pub fn placed(cutouts: [Cutout], at: Vec2, tilt: F32 = 0) -> List<Cutout> {
  cutouts.map(cutout => Cutout {
    ..cutout,
    at: at + cutout.at.rotate(direction(tilt)),
    tilt: cutout.tilt + tilt,
  })
}

// Each cutout, and its mirror image.
pub fn paired(cutouts: [Cutout]) -> List<Cutout> {
  cutouts.flat_map(cutout => [
    cutout,
    Cutout { ..cutout, at: cutout.at * vec2(-1, 1), tilt: -cutout.tilt },
  ])
}

// The counter hides whatever is below its far edge.
pub fn draw(edit pass: RenderPass, stage: Stage, back_to_front: [Cutout]) {
  pass.draw_quads(
    gpu.Buffer.of(back_to_front),
    :alpha,
    cutout => Quad.rectangle(cutout.at, (cutout.size.abs() + 1.2) * 2, cutout.tilt),
    (pixel, cutout) => color_at(pixel.position_2d(), stage, cutout),
  )
}

fn color_at(at: Vec2, stage: Stage, cutout: Cutout) -> Rgba {
  offset = at - cutout.at
  edge = to_edge(offset.rotate(direction(-cutout.tilt)), cutout)

  // The stall's lamps are above and to the left, and shadows are as purple as the dusk.
  toward_lamps = (offset / (cutout.size.abs() + 0.5)).dot(vec2(-0.5, -0.7))
  light = smoothstep(-1.3, 0.5, toward_lamps) * mix(0.6, 1, smoothstep(0, -0.7, edge))
  lit = cutout.color * rgb(0.36, 0.26, 0.4).mix(rgb(1.05, 1, 0.92), light)
  cutout.color.mix(lit, cutout.relief).with_alpha(stage.cover(max(edge, at.y - horizon)))
}

fn to_edge(at: Vec2, cutout: Cutout) -> F32 {
  size = cutout.size
  match cutout.outline {
    :oval => to_oval(at, size)
    :dome => max(to_oval(at, size), at.y)
    :slab => to_rounded_box(at, size, min(size.x, size.y) * 0.6)
    :peak => max(
      (vec2(abs(at.x), at.y + size.y)).dot(vec2(size.y * 2, -size.x).normalize_or_zero()),
      at.y - size.y,
    )
    :curve => {
      x = at.x.clamp(-size.x, size.x)
      on_curve = vec2(x, size.y * (1 - (x / size.x).powi(2)))
      (at - on_curve).length() - 0.3
    }
  }
}

// At its very middle, the distance to an ellipse's edge comes out as zero.
fn to_oval(at: Vec2, size: Vec2) -> F32 { to_ellipse(at.abs() + 0.01, size) }
