// A ring shows where the keyboard's fingers will close. Its dark edges set it off from pale sugar.
import gpu
import graphics { RenderPass }
import shading { Quad, Vec2, abs, black, white }
import ./paint { Stage }

const radius: F32 = 2.5

pub fn draw(edit pass: RenderPass, stage: Stage, at: Vec2) {
  pass.draw_quads(
    gpu.Buffer.of([at]),
    :alpha,
    center => Quad.square(center, radius + 2),
    (pixel, center) => {
      from_ring = abs((pixel.position_2d() - center).length() - radius)
      black.mix(white, stage.cover(from_ring - 0.5)).with_alpha(stage.cover(from_ring - 0.9))
    },
  )
}
