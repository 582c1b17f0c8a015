// Where a cloud's piles are. Places here are in centimeters from the middle of the cloud, with y
// running down the stick toward the hand, and z toward the viewer. The piles stand on a capsule,
// which is the tip of the stick. `turn` is the angle that the stick has been twirled through.
import math { pi, tau }
import shading { Vec2, Vec3, clamp, direction, vec2, vec3 }
import ./cloud { Cloud, PileId, Spot, columns, pile_at, rows }

pub const tip_radius: F32 = 0.7
pub const tip_half_length: F32 = 4.5

// Each end of the capsule has this many rows, and its straight side has the rest.
const end_rows = 7
const side_rows = rows - 2 * end_rows

// A line that leaves the stick's axis at `root`, and goes straight out through a pile.
pub data Spoke { root: Vec3, outward: Vec3 }

// `row` and `column` may have fractions, for places inside a patch.
pub fn spoke_at(row: F32, column: F32, turn: F32) -> Spoke {
  along_side = clamp(row - end_rows, 0, side_rows)
  from_top = direction((row - along_side) / end_rows * (pi / 2))
  around = direction(column / columns * tau + turn)
  Spoke {
    root: vec3(0, (along_side / side_rows * 2 - 1) * tip_half_length, 0),
    outward: vec3(around.x * from_top.y, -from_top.x, around.y * from_top.y),
  }
}

pub fn spoke_of(pile: PileId, turn: F32) -> Spoke {
  spoke_at(F32(pile / columns) + 0.5, F32(pile % columns) + 0.5, turn)
}

// `height` is in hundredths of a centimeter, as a pile's is.
pub fn Spoke.at_height(self, height: Int) -> Vec3 {
  @root + @outward * (tip_radius + F32(height) / 100)
}

fn root_under(place: Vec2) -> Vec2 { vec2(0, clamp(place.y, -tip_half_length, tip_half_length)) }

// Strands fly in the plane of the picture, so they meet the piles on the cloud's outline.
pub fn spot_at(place: Vec2, turn: F32) -> Spot {
  root = root_under(place)
  outward = place - root
  from_top = if outward.y == 0 { pi / 2 } else { outward.x.abs().atan2(-outward.y) }
  row = from_top / (pi / 2) * end_rows + (root.y / tip_half_length + 1) / 2 * side_rows
  side: F32 = if place.x < 0 { pi } else { 0 }
  column = (side - turn).floor_mod(tau) / tau * columns
  Spot {
    pile: pile_at(row.to_int_clamped(0, rows), column.to_int_clamped(0, columns)),
    distance: ((outward.length() - tip_radius) * 100).ceil().to_int_clamped(-100, 1_000_000),
  }
}

// The point of the cloud's outline that lies between `place` and the stick, or beyond `place`.
pub fn outline_toward(cloud: Cloud, place: Vec2, turn: F32) -> Vec2 {
  root = root_under(place)
  height = cloud.piles[spot_at(place, turn).pile].height
  root + (place - root).normalize_or_zero() * (tip_radius + F32(height) / 100)
}

// The greatest distance between the tops of two piles, measured square to the stick.
pub fn width_of(cloud: Cloud) -> F32 {
  tops = List.filled_by(cloud.piles.size, id => {
    top = spoke_of(id, 0).at_height(cloud.piles[id].height)
    vec2(top.x, top.z)
  })

  var width: F32 = 0
  for k, top in tops {
    for other in tops[..k] { width = max(width, (top - other).length()) }
  }

  width
}
