import ../rules/helpers { cloud_for, pass, weighed_cloud }
import ../rules/score { Score }
import ../rules/stick { Stick }
import ../rules/treat { Treat }
import ./paint { camera_for }

fn stage_for(aspect: F32) -> Stage { Stage { camera: camera_for(aspect), pixel: 0.25, time: 0 } }

test "no two of an evening's customers look alike, nor like any of the evening before" (
  first: u16,
) {
  looks = List.filled_by(10, k => look_of(Int(first) * 5 + k))
  for k, look in looks {
    expect not looks[..k].any(other => other.style == look.style and other.skin == look.skin)
    expect not looks[max(k - 4, 0)..k].any(other => other.style == look.style)
  }
}

test "a customer shakes their head at a refused cloud, and is impatient once it's late" {
  var evening = Evening(1), noses = List<F32>()
  pass(edit evening, walking_steps)
  expect mood_in(evening) is :hopeful
  _ = evening.offer(weighed_cloud([(:mint, 2500)]))
  while mood_in(evening) is :refusing {
    face = next_customer(stage_for(1.5), evening).filter(cutout => cutout.relief == 0)
    noses.push(face.sum(cutout => cutout.at.x) / F32(face.size) - waiting_place.x)
    pass(edit evening, 1)
  }

  expect noses.count(x => x < -1) > 20 and noses.count(x => x > 1) > 20
  expect mood_in(evening) is :hopeful
  pass(edit evening, time_allowed)
  expect mood_in(evening) is :impatient
}

test "in a window of any shape, customers come from out of sight, and go out of sight" {
  stage = stage_for(each(F32(0.27), 1, 1.7, 3.6))
  edge = stage.camera.size.x / 2
  var evening = Evening(1)
  expect next_customer(stage, evening).all(cutout => cutout.at.x + cutout.size.x < -edge)

  pass(edit evening, walking_steps)
  cloud = cloud_for(evening.orders[0])
  score = evening.offer(cloud) else panic("the cloud was refused")
  treat = Treat { cloud, from: Stick { at: Vec2.zero() }, book: none, age: leaving_steps - 1 }

  expect leaving_customer(stage, Buyer { customer: 0, treat, score })
    .all(cutout => cutout.at.x - cutout.size.x > edge)
}

test "a buyer is pleased from 3 coins up, and delighted at 5" {
  treat = Treat { cloud: weighed_cloud([]), from: Stick { at: Vec2.zero() }, book: none }
  coins = each(1..=5)
  score = Score {
    colors: true,
    pattern: coins > 1,
    weight: coins > 2,
    airiness: coins > 3,
    time: coins > 4,
  }

  buyer = Buyer { customer: 0, treat, score }
  expect mood_of(buyer) == [Mood.let_down, :let_down, :pleased, :pleased, :pleased][coins - 1]
  expect is_delighted(buyer) == (coins == 5)
}
