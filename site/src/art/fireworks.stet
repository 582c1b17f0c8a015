// Rockets burst over the fair for each cloud that's served, in the colors of its layers.
import gpu
import graphics { RenderPass }
import shading { Quad, Rgb, Vec2, direction, random, sin, smoothstep, sqrt, vec2, white }
import ../rules/machine { step_seconds }
import ../rules/treat { Treat }
import ./paint { Stage, bump, color_of }

const bursts = 5
const sparks_per_burst = 110
const burning_seconds: F32 = 2.2

data Spark { at: Vec2, tail: Vec2, color: Rgb }

// `seed` decides where in the sky they burst.
pub fn draw(edit pass: RenderPass, stage: Stage, treat: Treat, seed: Size) {
  wisps = treat.cloud.piles.max_by(pile => pile.wisps.size)?.wisps else return
  var sparks = List<Spark>()
  for burst in 0..bursts {
    seconds = F32(treat.age) * step_seconds - 0.6 - F32(burst) * 0.45
    if not (0 < seconds < burning_seconds) { continue }
    wisp = wisps.get(wisps.size * burst / bursts) else continue

    // A tall window has more sky to fill.
    key = (seed * bursts + burst) * 2
    sky_height = -56 - stage.camera.top_left.y
    center = vec2(random(key) * 70 - 35, -40 - random(key + 1) * sky_height * 0.7)
    sparks.append(
      List.filled_by(sparks_per_burst, k => spark(center, k, seconds, color_of(wisp.flavor)))
    )
  }

  pass.draw_quads(
    gpu.Buffer.of(sparks),
    :add,
    spark => Quad.stroke(spark.tail, spark.at, 0.45),
    (pixel, spark) => spark.color.with_alpha(
      bump(pixel.uv.y - 0.5, 0.45) * smoothstep(0, 0.8, pixel.uv.x)
        * smoothstep(1, 0.85, pixel.uv.x)
    ),
  )
}

fn spark(center: Vec2, k: Int, seconds: F32, color: Rgb) -> Spark {
  // The sparks lie on a ball, so they crowd toward its outline.
  reach = direction(F32(k) * 2.4) * (sqrt(1 - random(k).powi(2)) * 17)
  flicker = 1 - smoothstep(0.8, 1.5, seconds) * (0.5 + 0.5 * sin(seconds * 30 + F32(k)))
  Spark {
    at: center + flown(reach, seconds),
    tail: center + flown(reach, seconds * 0.55),
    color: white.mix(color * color, smoothstep(0, 0.3, seconds))
      * (1.5 * flicker * smoothstep(burning_seconds, 0.6, seconds)),
  }
}

fn flown(reach: Vec2, seconds: F32) -> Vec2 {
  reach * (1 - (seconds * -2.6).exp()) + vec2(0, seconds * seconds * 1.5)
}
