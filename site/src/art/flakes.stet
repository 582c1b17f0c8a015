// Works out which of a cloud's wisps can be seen, and where. Each becomes a flake, which is a patch
// of fluff that lies flat on its layer.
import shading { Rgb, Vec2, Vec3, direction, mix, random, smoothstep, vec3 }
import ../rules/book { Part }
import ../rules/cloud { Cloud, PileId, columns, neighbor, sides }
import ../rules/heat { Form }
import ../rules/shape
import ../rules/stick { Stick }
import ../rules/tearing { Scrap }
import ../rules/tuft { Tuft }
import ./paint { color_of }

// Where the sugar is in the picture, and how it's turned.
pub data Pose { at: Vec2, tilt: F32 = 0, turn: F32 = 0, scale: F32 = 1 }

pub fn Pose.of(stick: Stick, scale: F32) -> Pose {
  Pose { at: stick.at, tilt: stick.tilt, turn: stick.turn, scale }
}

// Gauze is a wide, thin flake, which softens the outline.
pub type Texture = fluff | gauze | syrup

// `at` has a depth, which is greater nearer the viewer. `flatness` is the flake's width over its
// length. `light` and `airiness` run from 0.0 to 1.0.
pub data Flake {
  at: Vec3,
  facing: Vec3,
  radius: F32,
  flatness: F32,
  color: Rgb,
  light: F32,
  airiness: F32,
  seed: F32,
  texture: Texture,
}

// How the cloud lies around one pile. `slope` tips its flakes away from taller neighbors,
// `exposure` is 0.0 in a deep fold, and `lowest` is the number of wisps in the smallest pile
// nearby.
data Terrain { slope: Vec3 = Vec3.zero(), exposure: F32 = 1, lowest: Int = 0 }

// A flake that's covered by this many others is hidden.
const layers_seen = 4

// A pile that stands this many wisps above a neighbor has been laid bare by a tear.
const cliff = 6

const to_lamp: Vec3 = vec3(-0.42, -0.68, 0.6)

// The flakes come back to front, here and below.
pub fn of_cloud(cloud: Cloud, part: Part, scale: F32) -> List<Flake> {
  pose = Pose.of(part.stick, scale)
  outwards = List.filled_by(cloud.piles.size, id => shape.spoke_of(id, pose.turn).outward)
  var flakes = List<Flake>()
  for id, pile in cloud.piles {
    if not part.has(id) { continue }
    terrain = terrain_at(cloud, part, id, outwards)
    size = pile.wisps.size
    is_behind = outwards[id].z < -0.45
    first_seen = terrain.lowest - (if is_behind { 1 } else { layers_seen })

    var height = pile.height
    for level in reverse max(first_seen, 0)..size {
      depth = size - 1 - level
      is_on_cut = depth > 1 and size - terrain.lowest > cliff
      scrap = Scrap { wisp: pile.wisps[level], pile: id, level, height, depth, is_on_cut }
      flakes.push(flake_for(scrap, terrain, pose))
      height -= scrap.wisp.loft
    }

    // A half is lined with its innermost wisps, or its outside would show through the stick's
    // groove.
    if part.column_count < columns and first_seen > 0 {
      wisp = pile.wisps[0]
      lining = Scrap {
        wisp,
        pile: id,
        level: 0,
        height: wisp.loft,
        depth: size - 1,
        is_on_cut: true,
      }

      flakes.push(flake_for(lining, terrain, pose))
    }
  }

  flakes.sorted_by(flake => flake.at.z)
}

pub fn of_tuft(tuft: Tuft) -> List<Flake> {
  outermost = tuft.scraps.last()?.depth else 0
  pose = Pose { at: tuft.at, tilt: tuft.tilt, turn: tuft.turn }
  tuft.scraps
    .filter(scrap => scrap.is_on_cut or scrap.depth < outermost + layers_seen)
    .map(scrap => flake_for(scrap, Terrain {}, pose))
    .sorted_by(flake => flake.at.z)
}

// A neighbor that's in the other half has gone, and left this pile's side bare.
fn terrain_at(cloud: Cloud, part: Part, id: PileId, outwards: [Vec3]) -> Terrain {
  pile = cloud.piles[id]
  var slope = Vec3.zero(), overhang: F32 = 0, lowest = pile.wisps.size
  for (down, around) in sides {
    other = neighbor(id, down, around)
    beside = cloud.piles[other]
    (height, size) = if part.has(other) {
      (Int(beside.height), Int(beside.wisps.size))
    } else {
      (0, 0)
    }

    rise = (F32(height - pile.height) / F32(pile.height + 400)).clamp(-0.15, 0.15)
    slope += (outwards[id] - outwards[other]).normalize_or_zero() * (rise * 2.4)
    overhang += rise
    lowest = min(lowest, size)
  }

  Terrain { slope, exposure: smoothstep(0.4, -0.15, overhang), lowest }
}

// A wisp's pile and level fix its place within the pile's patch, so it stays put between frames.
fn flake_for(scrap: Scrap, terrain: Terrain, pose: Pose) -> Flake {
  key = (scrap.level * cloud.pile_count + scrap.pile) * 3
  seed = random(key)
  row = F32(scrap.pile / columns) + random(key + 1)
  spoke = shape.spoke_at(row, F32(scrap.pile % columns) + random(key + 2), pose.turn)
  place = spoke.at_height(scrap.height) * pose.scale
  lean = direction(pose.tilt)

  // The flakes of a cut are seen edge on, and are kept narrow so that the layers stay distinct.
  is_edge = scrap.is_on_cut and scrap.depth > 1
  facing = if is_edge { spoke.outward } else { (spoke.outward + terrain.slope).normalize_or_zero() }
  airiness = smoothstep(cloud.tightest, 42, F32(scrap.wisp.loft))
  texture = texture_of(scrap.wisp.form, not is_edge and seed < 0.3 * airiness)
  smallest: F32 = if is_edge { 2.4 } else { 1.6 }
  radius = (smallest + F32(scrap.height) * 0.002) * (if texture is :gauze { 1.7 } else { 1 })
  lamplight = smoothstep(-0.6, 1, facing.dot(to_lamp))

  // A bead is small, so it's brought forward, or the fluff round it would hide it.
  stands_out: F32 = if texture is :syrup and place.z > 0 { 2 * pose.scale } else { 0 }
  Flake {
    at: Vec3.of(pose.at + place.xy().rotate(lean), place.z + stands_out),
    facing: Vec3.of(facing.xy().rotate(lean), facing.z),
    radius: radius * pose.scale,
    flatness: mix(if is_edge { 1.5 / radius } else { 0.62 }, 1, facing.z * facing.z),
    color: color_of(scrap.wisp.flavor),
    light: if is_edge {
      0.35 + seed * 0.35 + lamplight * 0.2
    } else {
      lamplight * mix(0.4, 1, terrain.exposure)
    },
    airiness,
    seed,
    texture,
  }
}

table texture_of(form: Form, is_stray: Bool) -> Texture {
  :bead | _    => :syrup
  _     | true => :gauze
  _     | _    => :fluff
}
