// Pinching tufts off a part of a cloud. Places here are on that part's stick, as shape.stet has
// them.
import shading { Vec2, Vec3, random, vec3 }
import ./book { Part }
import ./cloud { Cloud, Height, PileId, Wisp, neighbor, pile_count, sides }
import ./kind { Kind }
import ./shape

const pinch_radius: F32 = 8

// In milligrams.
const largest_tuft = 1000

// A wisp that has been torn off, and where it lay. `depth` is the number of wisps that covered it,
// and `is_on_cut` says that the tear has laid it bare.
pub data Scrap { wisp: Wisp, pile: PileId, level: Int, height: Height, depth: Int, is_on_cut: Bool }

pub spec fn amount_in(scraps: [Scrap], kind: Kind) -> Int {
  scraps.count(scrap => kind.has(scrap.wisp.flavor, scrap.wisp.fiber))
}

// A wisp takes all those that lie on it, so nothing is left hanging in the air. The outermost
// scraps come last.
pub fn tear_off(edit cloud: Cloud, part: Part, center: Vec3) -> List<Scrap> {
  claim result.size + cloud.milligrams == old cloud.milligrams
  claim every kind: Kind {
    amount_in(result, kind) + cloud.amount(kind) == old cloud.amount(kind)
  }

  claim cloud.is_core_of(old cloud)
  claim result.size <= largest_tuft

  reached = List.filled_by(pile_count, id => wisps_reached(cloud, part, id, center))
  torn = tuft_from(cloud, part, reached, center.xy())
  kept = List.filled_by(pile_count, id => cloud.piles[id].wisps.size - torn[id])
  var scraps = List<Scrap>()
  for id in 0..pile_count {
    invariant scraps.size == torn[..id].sum()

    cut_reaches = sides.map(((down, around)) => kept[neighbor(id, down, around)]).max() else 0
    size = cloud.piles[id].wisps.size
    for depth in 0..torn[id] {
      level = size - 1 - depth
      height = cloud.piles[id].height
      wisp = cloud.peel(id) else panic("a pile has shrunk by itself")
      is_on_cut = level < max(cut_reaches, kept[id] + 2)
      scraps.push(Scrap { wisp, pile: id, level, height, depth, is_on_cut })
    }
  }

  scraps.sorted_by(scrap => -scrap.depth)
}

// How many of a pile's wisps the pinch reaches, counting those that lie on them.
fn wisps_reached(cloud: Cloud, part: Part, id: PileId, center: Vec3) -> Size {
  places = places_in(cloud, part, id)
  radius = pinch_radius - random(id) * 2
  innermost = places.find_where(place => reach_between(place, center) < radius) else return 0
  places.size - innermost
}

// Fingers reach well round the back of a cloud. If they didn't, that would hide their bite.
fn reach_between(a: Vec3, b: Vec3) -> F32 { (back_flattened(a) - back_flattened(b)).length() }

fn back_flattened(place: Vec3) -> Vec3 { vec3(place.x, place.y, max(place.z, place.z * 0.4)) }

// How many wisps a pinch takes from each pile. Near the stick it reaches nearly all of them, so it
// starts with one that it grips on the fingers' side, and adds the nearest others up to the limit.
fn tuft_from(cloud: Cloud, part: Part, reached: [Size], fingers: Vec2) -> List<Size> {
  require reached.size == pile_count
  claim result.size == pile_count and result.sum() <= largest_tuft

  var torn = List.filled(pile_count, Size(0)), room = largest_tuft
  (piles, turn) = (List.filled_by(pile_count, id => PileId(id)), part.stick.turn)
  side = shape.spot_at(fingers, turn).pile
  gripped = piles.filter(
    id => places_in(cloud, part, id).reversed()[..reached[id]].any(at => is_under(at, fingers))
  )
  first = gripped.min_by(id => spread(id, side, turn)) else return torn
  for id in piles.sorted_by(id => spread(id, first, turn)) {
    torn[id] = min(reached[id], room)
    room -= torn[id]
  }

  torn
}

// How far apart two piles are, about halfway up.
fn spread(a: PileId, b: PileId, turn: F32) -> F32 {
  reach_between(shape.spoke_of(a, turn).at_height(1000), shape.spoke_of(b, turn).at_height(1000))
}

// The place of each wisp in a pile, if the part has that pile.
fn places_in(cloud: Cloud, part: Part, id: PileId) -> List<Vec3> {
  if not part.has(id) { return [] }
  spoke = shape.spoke_of(id, part.stick.turn)
  var places = List<Vec3>(), height = 0
  for wisp in cloud.piles[id].wisps {
    height += wisp.loft
    places.push(spoke.at_height(height))
  }

  places
}

fn is_under(place: Vec3, fingers: Vec2) -> Bool { (place.xy() - fingers).length() < 3.5 }

fn places_of(cloud: Cloud, part: Part) -> List<Vec3> {
  List.filled_by(pile_count, id => places_in(cloud, part, id)).flat_map(places => places)
}

// The part whose sugar is nearest a place in the picture. A wisp covers 1.6 centimeters round it,
// so where two parts overlap, this is the one in front.
pub fn part_at(cloud: Cloud, parts: [Part], place: Vec2) -> Part? {
  parts.reversed().min_by(part => {
    own = part.stick.to_own(place)
    places_of(cloud, part).map(at => max((at.xy() - own).length(), 1.6)).min() else F32.infinity()
  })
}

// Fingers close as deep as the sugar under them that's nearest the viewer, if there's any.
pub fn sugar_under(cloud: Cloud, part: Part, fingers: Vec2) -> Vec3? {
  places_of(cloud, part)
    .filter(place => is_under(place, fingers))
    .max_by(place => place.z)
    .map(nearest => Vec3.of(fingers, nearest.z))
}

// Where the scrap lay that's nearest the middle of them all, as the viewer sees them.
pub fn middle_of(scraps: [Scrap], turn: F32) -> Vec2? {
  places = scraps.map(scrap => shape.spoke_of(scrap.pile, turn).at_height(scrap.height).xy())
  var total = Vec2.zero()
  for place in places { total += place }
  places.min_by(place => (place - total / F32(places.size)).length())
}
