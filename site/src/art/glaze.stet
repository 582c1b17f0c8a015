// Old sugar melts into a marbled pool of syrup, which creeps in from the edge of the bowl's floor.
import shading { Rgb, Vec2, black, noise, smoothstep, vec2 }
import ../rules/bowl { Bowl }
import ../rules/flavor { Flavor }
import ./paint { bump, color_of }

// Each flavor takes over from the one before at its `start`, which is the share of the glaze that
// those before it make up.
pub data Band { start: F32, color: Rgb }

// `width` is in centimeters.
pub data Glaze { width: F32, bands: [Band; 5] }

pub fn Glaze.of(bowl: Bowl) -> Glaze {
  total = F32(bowl.glaze.sum())
  var bands = [Band { start: 0, color: black }; 5], start: F32 = 0
  for k, flavor in Flavor.all {
    bands[k] = Band { start, color: color_of(flavor) }
    start += F32(bowl.glaze_of(flavor)) / max(total, 1)
  }

  Glaze { width: 17 * (1 - (total / -14_000).exp()), bands }
}

// `on_floor` is measured from the middle of the floor, as seen from above, and `from_wall` is how
// far in from its edge that is.
pub fn Glaze.over(self, steel: Rgb, on_floor: Vec2, from_wall: F32) -> Rgb {
  depth = @width * (0.6 + noise(on_floor * 0.13) * 0.7) - from_wall
  if depth < 0 or from_wall < -1 { return steel }

  // The wind has dragged the colors round in streaks.
  around = on_floor.normalize_or_zero()
  streak = 0.03 + 0.94 * smoothstep(0.15, 0.85, noise(around * 1.3 + vec2(from_wall * 0.3, 5)))
  var color = black
  for k in 0..5 {
    color = color.mix(@bands[k].color, smoothstep(-0.03, 0.03, streak - @bands[k].start))
  }

  // The syrup is dark, so that threads still show against it.
  gloss = bump(depth - 0.7, 0.5) * smoothstep(-0.2, 1, around.dot(vec2(0.6, 0.8)).abs()) * 0.12
  syrup = color * color * (0.06 + smoothstep(0, 6, from_wall) * 0.07) + steel * 0.5 + gloss
  steel.mix(
    syrup,
    smoothstep(0, 0.4, depth) * smoothstep(-1, 0.5, from_wall) * smoothstep(0, 1, @width),
  )
}
