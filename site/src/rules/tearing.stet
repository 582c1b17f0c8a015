// Tearing pieces off a cloud. Places here are on the stick, as shape.stet has them.
import shading { Vec2, Vec3, random }
import ./cloud { Cloud, Height, PileId, Wisp, neighbor, pile_count, sides }
import ./shape

// What a tear takes: the half of the cloud that faces the viewer, or a ball of it.
pub type Tear = front_half | pinch(Vec3)

const pinch_radius: F32 = 8

// A wisp that has been torn off, and where it lay. `depth` is the number of wisps that covered it,
// and `is_on_cut` says that the tear has laid it bare.
pub data Scrap { wisp: Wisp, pile: PileId, level: Int, height: Height, depth: Int, is_on_cut: Bool }

// A wisp takes all those that lie on it, so nothing is left hanging in the air. The outermost
// scraps come last.
pub fn tear_off(edit cloud: Cloud, tear: Tear, turn: F32) -> List<Scrap> {
  claim result.size + cloud.milligrams == old cloud.milligrams

  kept = List.filled_by(pile_count, id => wisps_kept(cloud, id, tear, turn))
  var scraps = List<Scrap>()
  for id in 0..pile_count {
    invariant scraps.size + cloud.milligrams == old cloud.milligrams

    cut_reaches = sides.map(((down, around)) => kept[neighbor(id, down, around)]).max() else 0
    size = cloud.piles[id].wisps.size
    for level in reverse kept[id]..size {
      height = cloud.piles[id].height
      wisp = cloud.peel(id) else panic("a pile has shrunk by itself")
      is_on_cut = level < max(cut_reaches, kept[id] + 2)
      scraps.push(Scrap { wisp, pile: id, level, height, depth: size - 1 - level, is_on_cut })
    }
  }

  scraps.sorted_by(scrap => -scrap.depth)
}

fn wisps_kept(cloud: Cloud, id: PileId, tear: Tear, turn: F32) -> Size {
  places = places_in(cloud, id, turn)
  raggedness = random(id)
  places.find_where(place => match tear {
    :front_half => place.z > 0.3 + raggedness * 0.5
    :pinch(center) => (place - center).length() < pinch_radius - raggedness * 2
  }) else places.size
}

// The place of each wisp in a pile.
fn places_in(cloud: Cloud, id: PileId, turn: F32) -> List<Vec3> {
  spoke = shape.spoke_of(id, turn)
  var places = List<Vec3>(), height = 0
  for wisp in cloud.piles[id].wisps {
    height += wisp.loft
    places.push(spoke.at_height(height))
  }

  places
}

// The sugar nearest the viewer that fingers at this place would close on, if there's any.
pub fn sugar_under(cloud: Cloud, fingers: Vec2, turn: F32) -> Vec3? {
  List
    .filled_by(pile_count, id => places_in(cloud, id, turn))
    .flat_map(places => places.filter(place => (place.xy() - fingers).length() < 3.5))
    .max_by(place => place.z)
}
