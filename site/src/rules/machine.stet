// The machine's measurements, and the wind inside it. Places are in centimeters from the middle of
// the head, with y running down the picture. The bowl is seen at a slant, so its circles are
// flattened into ellipses.
import shading { Vec2, cos, direction, sin, smoothstep, vec2 }

pub const steps_per_second = 60
pub const step_seconds: F32 = 1.0 / 60.0

pub const bowl_radius: F32 = 58
pub const head_radius: F32 = 9
pub const slant: F32 = 0.54

// In radians a second.
pub const head_speed: F32 = 6.2831853

pub fn flatten(from_above: Vec2) -> Vec2 { vec2(from_above.x, from_above.y * slant) }
pub fn unflatten(place: Vec2) -> Vec2 { vec2(place.x, place.y / slant) }

// This is 0.0 at the middle of the bowl, and 1.0 at its wall.
pub fn share_of_way_out(place: Vec2) -> F32 { unflatten(place).length() / bowl_radius }

// The wall stops whatever hits it. A strand that the stick has lifted out slides back in.
pub fn back_inside(place: Vec2) -> Vec2 {
  excess = place - place / max(share_of_way_out(place) / 0.985, 1)
  place - excess.normalize_or_zero() * min(excess.length(), 1.6)
}

// The way that a hole in the head faces, as seen from above.
pub fn hole_direction(hole: F32, time: F32) -> Vec2 { direction(hole + time * head_speed) }

// The head drives the air round and slowly outward, and eddies wrinkle whatever it carries.
pub fn wind_at(place: Vec2, time: F32) -> Vec2 {
  here = unflatten(place)
  outward = here.normalize_or_zero()
  out = here.length() / bowl_radius
  swirl = outward.perpendicular() * (20 + 22 * smoothstep(1.05, 0.6, out))
  eddies = vec2(
    sin(here.y * 0.13 + time * 1.1) + sin(here.y * 0.31 - here.x * 0.1 - time * 1.7) * 0.6,
    cos(here.x * 0.12 - time * 0.9) + cos(here.x * 0.29 + here.y * 0.1 + time * 1.3) * 0.6,
  )

  flatten(swirl + outward * 2.6 + eddies * (9 * out))
}
