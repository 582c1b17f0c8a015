// Strands, in the air and in the bowl. Each speck is a short curved ribbon, on which the shader
// draws a few hairs. A bead is a glossy drop.
import gpu
import graphics { RenderPass }
import shading { Quad, Rgb, Rgba, Vec2, abs, mix, rgb, saturate, sin, smoothstep, vec2, white }
import ../rules/strand { Strand }
import ./paint { Stage, bump, color_of }

const molten: Rgb = rgb(2.2, 1.1, 0.35)

// The curve runs between the midpoints on each side of `at`, so that pieces join smoothly.
// `along` numbers the pieces of a strand, which fades out at 0.0 and at `end`. `fray` is how far
// its hairs stray, in centimeters.
data Piece {
  before: Vec2,
  at: Vec2,
  after: Vec2,
  color: Rgb,
  along: F32,
  end: F32,
  seed: F32,
  fray: F32,
  opacity: F32,
}

data Drop { at: Vec2, trail: Vec2, radius: F32, color: Rgb }

pub type Threads { pieces: List<Piece> = [], drops: List<Drop> = [] }

pub fn Threads.new() -> Threads { Threads {} }

pub fn Threads.add_flying(edit self, strand: Strand) { @add(strand, 1, 0.022) }

// The last piece reaches to the place where the strand is tied to the cloud.
pub fn Threads.add_caught(edit self, strand: Strand, tie: Vec2) {
  @add_flying(strand)
  if strand.form is not :bead and edit @pieces.last() is some(piece) {
    piece.after = tie * 2 - piece.at
  }
}

pub fn Threads.add_landed(edit self, strand: Strand) { @add(strand, 0.5, 0) }

// A drop is smeared over the way that it goes in `blur_seconds`.
fn Threads.add(edit self, strand: Strand, opacity: F32, blur_seconds: F32) {
  specks = strand.specks
  for k, speck in specks {
    warmth = saturate(F32(speck.fiber.warmth) / 55)
    color = color_of(speck.flavor).mix(molten, warmth.powi(3) * 0.7)
    if strand.form is :bead {
      radius = 0.35 + (strand.seed / 100).powi(3) * 0.75
      @drops.push(Drop { at: speck.at, trail: speck.velocity * blur_seconds, radius, color })
      continue
    }

    @pieces.push(Piece {
      before: specks[max(k - 1, 0)].at,
      at: speck.at,
      after: specks[min(k + 1, specks.size - 1)].at,
      color,
      along: F32(k),
      end: if strand.hold is :loose { F32(specks.size) } else { 999 },
      seed: strand.seed,
      fray: if strand.form is :stub { 0.1 } else { mix(1, 0.1, warmth) },
      opacity: if strand.form is :stub { opacity * 1.6 } else { opacity },
    })
  }
}

// A ribbon is a strip of triangles, with two corners at each of this many places.
const ribbon_joints = 4

pub fn Threads.draw(self, edit pass: RenderPass, stage: Stage) {
  pieces = gpu.Buffer.of(@pieces)
  pass.draw(
    :triangle_strip,
    2 * ribbon_joints,
    pieces.size,
    :alpha,
    (corner, k) => {
      piece = try pieces.items().get(k)
      (at, on_ribbon) =
        piece.corner(F32(corner / 2) / (ribbon_joints - 1), F32(corner % 2) * 2 - 1, stage)
      (stage.camera.project(at), on_ribbon)
    },
    (_, on_ribbon, k) => (try pieces.items().get(k)).color_at(on_ribbon, stage),
  )

  pass.draw_quads(
    gpu.Buffer.of(@drops),
    :alpha,
    drop => Quad.square(drop.at, drop.radius + drop.trail.length() + stage.pixel),
    (pixel, drop) => drop.color_at(pixel.position_2d(), stage),
  )
}

// Returns a corner's place in the picture, and then how far along and across the strand it is.
fn Piece.corner(self, progress: F32, side: F32, stage: Stage) -> (Vec2, Vec2) {
  first = @before.mix(@at, 0.5 + progress / 2)
  second = @at.mix(@after, progress / 2)
  heading = (@at - @before).mix(@after - @at, mix(0.01, 0.99, progress)).normalize_or_zero()
  across = side * (@fray * 1.6 + 0.2 + stage.pixel)
  (first.mix(second, progress) + heading.perpendicular() * across, vec2(@along + progress, across))
}

fn Piece.color_at(self, on_ribbon: Vec2, stage: Stage) -> Rgba {
  (along, across) = (on_ribbon.x + @seed, on_ribbon.y)
  taper = smoothstep(0.3, 0.6 + @fray * 3, min(on_ribbon.x, @end - on_ribbon.x))
  var hairs: F32 = 0
  for k in 0..4 {
    hair = F32(k)
    stray = (sin(along * (0.31 + hair * 0.13) + hair * 2.1) + sin(along * 1.1 + hair * 4) * 0.3)
      * hair * 0.36
    hairs += smoothstep(stage.pixel * 0.9 + 0.03, 0, abs(across - stray * @fray))
      * (0.62 - hair * 0.11)
  }

  // A hair is thinner than a pixel, so it's fainter where pixels are larger.
  fineness = min(0.16 / stage.pixel, 1.1)
  veil = bump(across, @fray * 1.5) * 0.07
  glint = sin(along * 0.45 + stage.time * 2).powi(16) * 0.35
  @color.mix(white, 0.12 + glint).with_alpha(saturate((hairs * fineness + veil) * @opacity * taper))
}

fn Drop.color_at(self, at: Vec2, stage: Stage) -> Rgba {
  from_center = (at - @at) / @radius
  distance = paint.to_segment(at, @at, @at - @trail - 0.001) - @radius
  syrup = @color * @color * (0.3 + bump((from_center - 0.35).length(), 1) * 0.7)
  shine = bump((from_center + 0.35).length(), 0.4)
  (syrup + shine).with_alpha(stage.cover(distance))
}
