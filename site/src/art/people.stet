// What each customer looks like. Places here are in centimeters from the middle of the head.
import math { pi }
import shading { Rgb, Vec2, direction, rgb, srgb, vec2, white }
import ./cutouts { Cutout, cut, flat, paired, placed }
import ./paint { hue }

table Style | hair: u32 {
  pigtails  | 0xd9682a
  top_hat   | 0x3a2a24
  curls     | 0x2e1c1c
  bun       | 0xd8d4e0
  cap       | 0xe8bd5a
  sailor    | 0x8a4a26
  party_hat | 0x261c38
}

const skins: [u32; 5] = [0xf6c9a6, 0xd9a071, 0x96603f, 0xf0bc9c, 0xb97d52]
const ink: Rgb = rgb(0.03, 0.012, 0.02)
const gold: Rgb = rgb(0.95, 0.6, 0.12)
const gray_felt: Rgb = rgb(0.1, 0.11, 0.17)
const red: Rgb = rgb(0.75, 0.04, 0.1)

pub data Look { style: Style, skin: Rgb, hair: Rgb, coat: Rgb }

// There are seven styles and five skins, so the same face only comes back after seven evenings.
pub fn look_of(customer: Size) -> Look {
  style = Style.all[customer % Style.all.size]
  coat = hue(F32(customer % 100) * 0.38 + 0.55)
  Look { style, skin: srgb(skins[customer % skins.size]), hair: srgb(style.hair), coat: coat * 0.6 }
}

pub type Mood = hopeful | impatient | refusing | let_down | pleased

// `glance` moves the face sideways on the head, and `hand` is the one that holds a coin or a cloud.
pub data Bearing { mood: Mood, glance: F32, nod: F32, is_blinking: Bool, hand: Vec2 }

pub fn cutouts_of(look: Look, bearing: Bearing) -> List<Cutout> {
  skull = paired([cut(:oval, vec2(6.1, 0.8), vec2(1.3, 1.6), look.skin)])
    + [cut(:oval, Vec2.zero(), vec2(6.3, 6.6), look.skin)]
  face = placed(features(look, bearing), vec2(bearing.glance, 0))
  placed(back_hair(look), Vec2.zero(), bearing.nod)
    + body(look, bearing.hand)
    + placed(skull + face + headwear(look), Vec2.zero(), bearing.nod)
}

fn body(look: Look, hand: Vec2) -> List<Cutout> {
  (elbow, collar) = (vec2(9.5, 17), white * 0.85)
  forearm = hand - elbow
  [
    cut(:slab, vec2(-8.6, 17), vec2(2.3, 9), look.coat, tilt: 0.16),
    cut(:slab, vec2(8, 13.5), vec2(2.3, 5.5), look.coat, tilt: -0.25),
    cut(:slab, vec2(0, 21), vec2(8, 14), look.coat),
    cut(:oval, vec2(0, 6.8), vec2(2.2, 2.4), look.skin * 0.7),
    cut(:oval, vec2(0, 11.6), vec2(0.6, 0.6), gold),
    cut(:oval, vec2(0, 14.4), vec2(0.6, 0.6), gold),
    cut(
      :slab,
      elbow.mix(hand, 0.5),
      vec2(forearm.length() / 2, 1.9),
      look.coat,
      tilt: forearm.y.atan2(forearm.x),
    ),
    cut(:oval, hand, vec2(2, 2), look.skin),
  ] + paired([cut(:oval, vec2(2.2, 8.4), vec2(2.4, 1.2), collar, tilt: -0.5)])
}

fn features(look: Look, bearing: Bearing) -> List<Cutout> {
  (brow_height, brow_tilt) = brow_for(bearing.mood)
  brow = flat(:curve, vec2(2.5, brow_height), vec2(1.1, -0.3), look.hair * 0.35, tilt: brow_tilt)
  blush = look.skin.mix(red, if bearing.mood is :pleased { 0.4 } else { 0.18 })
  cheek = flat(:oval, vec2(3.7, 2.3), vec2(1.2, 0.8), blush)
  nose = flat(:oval, vec2(0, 1.6), vec2(0.8, 0.6), look.skin * rgb(0.75, 0.55, 0.5))
  eyes = [F32(-2.5), 2.5].flat_map(x => placed(eye(bearing), vec2(x, 0)))
  paired([brow, cheek]) + whiskers(look) + eyes + [nose] + mouth(bearing.mood) + spectacles(look)
}

table brow_for(mood: Mood) -> (F32, F32) {
  :hopeful or :pleased => (-2.4, -0.04)
  :impatient           => (-1.6, -0.12)
  :refusing            => (-1.6, -0.42)
  :let_down            => (-2.1, 0.42)
}

fn eye(bearing: Bearing) -> List<Cutout> {
  if bearing.mood is :pleased { return [flat(:curve, vec2(0, 0.3), vec2(1.1, -0.9), ink)] }
  if bearing.mood is :refusing or bearing.is_blinking {
    return [flat(:curve, Vec2.zero(), vec2(1.1, 0.4), ink)]
  }

  pupil = vec2(bearing.glance * 0.4, 0.15)
  [
    flat(:oval, Vec2.zero(), vec2(1.2, 1.35), white * 0.9),
    flat(:oval, pupil, vec2(0.8, 0.95), ink),
    flat(:oval, pupil - 0.3, vec2(0.28, 0.28), white),
  ]
}

fn mouth(mood: Mood) -> List<Cutout> {
  lips = rgb(0.14, 0.01, 0.02)
  match mood {
    :hopeful => [flat(:curve, vec2(0, 3.4), vec2(1.7, 0.9), lips)]
    :impatient => [flat(:curve, vec2(0.3, 4), vec2(1.4, 0), lips, tilt: -0.12)]
    :let_down => [flat(:curve, vec2(0, 4.3), vec2(1.4, -0.5), lips)]
    :refusing => [flat(:curve, vec2(0, 4.8), vec2(2, -1.3), lips)]
    :pleased => [
      flat(:dome, vec2(0, 2.9), vec2(2.5, 2.7), lips, tilt: pi),
      flat(:oval, vec2(0, 4.8), vec2(1.2, 0.65), red),
      flat(:slab, vec2(0, 3.3), vec2(1.8, 0.36), white * 0.9),
    ]
  }
}

fn spectacles(look: Look) -> List<Cutout> {
  if look.style is not :bun { return [] }
  paired([F32(1.7), -1.7].map(sag => flat(:curve, vec2(2.5, 0), vec2(2, sag), gold * 0.6)))
}

fn whiskers(look: Look) -> List<Cutout> {
  match look.style {
    :top_hat => paired([cut(:oval, vec2(1.7, 2.5), vec2(2, 0.7), look.hair, tilt: -0.2)])
    :sailor => [
      cut(:dome, vec2(0, 2), vec2(5.9, 6.8), look.hair, tilt: pi),
      flat(:oval, vec2(0, 3.7), vec2(2.9, 2.1), look.skin),
    ]
    else => []
  }
}

fn back_hair(look: Look) -> List<Cutout> {
  match look.style {
    :pigtails => paired([
      cut(:oval, vec2(8.4, 1.4), vec2(2.1, 4.4), look.hair, tilt: -0.35),
      cut(:oval, vec2(7, -2.8), vec2(1.5, 1.2), look.coat * 1.6),
    ])
    :curls => List.filled_by(
      9,
      k => cut(:oval, direction(F32(k) * 0.47 - 3.45) * 6.6 - vec2(0, 0.8), vec2(3, 3), look.hair),
    )
    :bun => [cut(:oval, vec2(0, -8), vec2(3.2, 2.8), look.hair)]
    :party_hat => [cut(:slab, vec2(0, 0.4), vec2(7.8, 6.4), look.hair)]
    :top_hat | :cap | :sailor => paired([cut(:oval, vec2(5.4, -2), vec2(1.7, 2.6), look.hair)])
  }
}

fn headwear(look: Look) -> List<Cutout> {
  parting = paired([cut(:oval, vec2(3.1, -4.7), vec2(4.2, 2.1), look.hair, tilt: 0.55)])
  match look.style {
    :pigtails | :bun => parting
    :top_hat => [
      cut(:slab, vec2(0, -7.8), vec2(4.8, 3.8), gray_felt),
      cut(:slab, vec2(0, -5.7), vec2(4.9, 0.9), red),
      cut(:oval, vec2(0, -4.4), vec2(8.2, 1.1), gray_felt),
    ]
    :curls => paired([
      cut(:oval, vec2(3.9, -5), vec2(2.1, 1.8), look.hair),
      cut(:oval, vec2(1.3, -5.9), vec2(2.1, 1.9), look.hair),
      cut(:oval, vec2(6.4, 3.3), vec2(0.9, 1.3), gold),
    ])
    :cap => [
      cut(:dome, vec2(0, -3.5), vec2(6.4, 5), red),
      cut(:oval, vec2(3.4, -3.9), vec2(6, 1.1), red * 0.7, tilt: -0.06),
      flat(:oval, vec2(0.6, -6.4), vec2(1.1, 1.1), white * 0.85),
    ]
    :sailor => [
      cut(:oval, vec2(0, -9.2), vec2(1.3, 1.3), red),
      cut(:oval, vec2(0, -6.4), vec2(7.4, 2.4), white * 0.9),
      cut(:slab, vec2(0, -4.4), vec2(5.9, 1), rgb(0.02, 0.06, 0.3)),
    ]
    :party_hat => parting + [
      cut(:peak, vec2(1.6, -8.8), vec2(3.2, 3.4), gold, tilt: 0.22),
      cut(:oval, vec2(2.3, -11.9), vec2(1.1, 1.1), red),
    ]
  }
}

pub fn coin(at: Vec2) -> Cutout { cut(:oval, at, vec2(1.5, 1.5), gold * 1.2) }

pub fn heart(at: Vec2, size: F32) -> List<Cutout> {
  lobe = flat(:oval, vec2(0.4, 0) * size, vec2(0.62, 1) * size, rgb(1, 0.1, 0.25), tilt: 0.65)
  placed(paired([lobe]), at)
}
