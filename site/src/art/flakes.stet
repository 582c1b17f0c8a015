// Works out which of a cloud's wisps can be seen, and where. Each becomes a flake, which is a patch
// of fluff that lies flat on its layer.
import shading { Rgb, Vec2, Vec3, direction, random, smoothstep }
import ../rules/cloud { Cloud, PileId, Wisp, columns, neighbor, sides }
import ../rules/shape
import ./paint { color_of }

// Where the sugar is in the picture, and how it's turned.
pub data Pose { at: Vec2, tilt: F32 = 0, turn: F32 = 0, scale: F32 = 1 }

// Gauze is a wide, thin flake, which softens the outline.
pub type Texture = fluff | gauze | syrup

// `at` has a depth, which is greater nearer the viewer. `exposure` is 0.0 in a deep fold and 1.0 in
// the open. `airiness` is 0.0 for sugar that's packed hard.
pub data Flake {
  at: Vec3,
  facing: Vec3,
  radius: F32,
  color: Rgb,
  exposure: F32,
  airiness: F32,
  seed: F32,
  texture: Texture,
}

// How the cloud lies around one pile. `slope` tips its flakes away from taller neighbors, and
// `lowest` is the number of wisps in the smallest pile nearby.
data Terrain { slope: Vec3, exposure: F32, lowest: Int }

// A flake that's covered by this many others is hidden.
const layers_seen = 4

// The flakes come back to front.
pub fn of_cloud(cloud: Cloud, pose: Pose) -> List<Flake> {
  outwards = List.filled_by(cloud.piles.size, id => shape.spoke_of(id, pose.turn).outward)
  var flakes = List<Flake>()
  for id, pile in cloud.piles {
    terrain = terrain_at(cloud, id, outwards)
    is_behind = outwards[id].z < -0.45
    first_seen = if is_behind { pile.wisps.size - 1 } else { terrain.lowest - layers_seen }

    var height = pile.height
    for level in reverse max(first_seen, 0)..pile.wisps.size {
      flakes.push(flake_for(pile.wisps[level], id, level, height, terrain, pose))
      height -= pile.wisps[level].loft
    }
  }

  flakes.sorted_by(flake => flake.at.z)
}

fn terrain_at(cloud: Cloud, id: PileId, outwards: [Vec3]) -> Terrain {
  pile = cloud.piles[id]
  var slope = Vec3.zero(), overhang: F32 = 0, lowest = pile.wisps.size
  for (down, around) in sides {
    other = neighbor(id, down, around)
    rise =
      (F32(cloud.piles[other].height - pile.height) / F32(pile.height + 400)).clamp(-0.15, 0.15)
    slope += (outwards[id] - outwards[other]).normalize_or_zero() * (rise * 2.4)
    overhang += rise
    lowest = min(lowest, cloud.piles[other].wisps.size)
  }

  Terrain { slope, exposure: smoothstep(0.4, -0.15, overhang), lowest }
}

// A wisp's pile and level fix its place within the pile's patch, so it stays put between frames.
fn flake_for(
  wisp: Wisp,
  pile: PileId,
  level: Int,
  height: Int,
  terrain: Terrain,
  pose: Pose,
) -> Flake {
  key = (level * cloud.pile_count + pile) * 3
  seed = random(key)
  spoke = shape.spoke_at(
    F32(pile / columns) + random(key + 1),
    F32(pile % columns) + random(key + 2),
    pose.turn,
  )
  place = spoke.at_height(height) * pose.scale
  facing = (spoke.outward + terrain.slope).normalize_or_zero()
  airiness = smoothstep(cloud.tightest, 42, F32(wisp.loft))
  texture: Texture = if wisp.form is :bead {
    :syrup
  } else if seed < 0.3 * airiness {
    :gauze
  } else {
    :fluff
  }

  lean = direction(pose.tilt)
  Flake {
    at: Vec3.of(pose.at + place.xy().rotate(lean), place.z),
    facing: Vec3.of(facing.xy().rotate(lean), facing.z),
    radius: (1.6 + F32(height) * 0.002) * pose.scale * (if texture is :gauze { 1.7 } else { 1 }),
    color: color_of(wisp.flavor),
    exposure: terrain.exposure,
    airiness,
    seed,
    texture,
  }
}
