// The glass jars, and the sugar that falls from them.
import gpu
import graphics { RenderPass }
import math { pi }
import shading {
  Quad, Rgb, Rgba, Vec2, abs, black, direction, mix, noise, rgb, sign, sin, smoothstep, vec2, white,
}
import ../rules/jars { Jar, home_of }
import ./head { cup_center }
import ./paint { Stage, bump, color_of, over, to_ellipse, to_rounded_box }

// How far the mouth is from the middle of a jar.
const mouth: F32 = 7.6

data Glass { at: Vec2, tilt: F32, lift: F32, color: Rgb }
data Stream { from: Vec2, color: Rgb }

// Jars come from both sides, and stop at different heights, so that several can pour at once.
fn glass_for(jar: Jar) -> Glass {
  (home, lift) = (home_of(jar.flavor), jar.lift())
  over_cup = vec2(sign(home.x) * 9.5, -30 - F32(Int(jar.flavor) % 3) * 6)
  Glass {
    at: home.mix(over_cup, lift) - vec2(0, sin(lift * pi) * 12),
    tilt: -sign(home.x) * 2.05 * lift.powi(3),
    lift,
    color: color_of(jar.flavor),
  }
}

pub fn draw(edit pass: RenderPass, stage: Stage, shown: [Jar]) {
  streams = shown.filter(jar => jar.is_flowing).map(jar => {
    glass = glass_for(jar)
    Stream { from: glass.at + vec2(0, -mouth).rotate(direction(glass.tilt)), color: glass.color }
  })

  pass.draw_quads(
    gpu.Buffer.of(streams),
    :alpha,
    stream => Quad.stroke(stream.from, cup_center, 4),
    (pixel, stream) => stream_color(pixel.position_2d(), stage, stream),
  )
  pass.draw_quads(
    gpu.Buffer.of(shown.map(glass_for)),
    :premultiplied,
    glass => Quad.square(glass.at, 13),
    (pixel, glass) => glass_color(pixel.position_2d() - glass.at, stage, glass),
  )
}

fn stream_color(at: Vec2, stage: Stage, stream: Stream) -> Rgba {
  fallen = (at.y - stream.from.y) / (cup_center.y - stream.from.y)
  across = at.x - mix(stream.from.x, cup_center.x, max(fallen, 0).sqrt())
  grains = noise(vec2(across * 3.5, at.y * 0.9 - (stage.time * 70).floor_mod(500)))
  thickness =
    bump(across, 1.6 + fallen * 0.8) * smoothstep(0, 0.04, fallen) * smoothstep(1.02, 0.96, fallen)
  (stream.color * (0.75 + grains * 0.5)).with_alpha(
    smoothstep(0.35, 0.6, thickness * (0.4 + grains))
  )
}

// `offset` is measured from the middle of the jar, and `at` turns with it.
fn glass_color(offset: Vec2, stage: Stage, glass: Glass) -> Rgba {
  at = offset.rotate(direction(-glass.tilt))
  body = to_rounded_box(at - vec2(0, 1), vec2(5.2, 6.2), 2.6)
  outline = min(body, to_rounded_box(at - vec2(0, -6), vec2(3.3, 1.6), 0.4))
  shadow = smoothstep(2.5, -2, to_ellipse(offset - vec2(1, 6.6), vec2(6.5, 2.6)))
    * (1 - glass.lift).powi(8)

  // The sugar stays level as the jar tips.
  grains = noise(at * 3.5)
  sugar = glass.color * (0.4 + bump(at.x + 1.5, 7) * 0.4 + grains * 0.22)
  level = mix(-2.6, 0.8, glass.lift) - bump(offset.x, 5) * 0.8 - offset.y
  shine =
    bump(at.x + 3.3, 0.8) * smoothstep(5.5, 3, abs(at.y - 1)) * 0.5 + bump(outline + 0.3, 0.5) * 0.3
  lip = rgb(0.75, 0.48, 0.15) * (0.3 + bump(at.x + 1.3, 2.5) * 0.8)

  var color = over(black.with_alpha(shadow * 0.6), rgb(0.4, 0.5, 0.6), stage.cover(outline) * 0.2)
  color = over(color, sugar, stage.cover(max(outline + 0.5, level)))
  color = over(color, white, shine * stage.cover(outline))
  over(color, lip, stage.cover(to_rounded_box(at - vec2(0, 0.4 - mouth), vec2(3.9, 0.8), 0.6)))
}
