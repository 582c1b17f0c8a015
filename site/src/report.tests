import math { pi }
import ./plays { Spell, finished_cloud, play, run, world_at_work }
import ./rules/cloud { Loft, columns, pile_at }
import ./rules/helpers { shaped_cloud }

test "a cloud that lies 15 cm thick all round is 31 cm across" {
  expect verdict_on(shaped_cloud(50, _ => 30)) == "12.9 g, and 31 cm across. Light as air!"
}

test "a quarter of that cloud is 19 cm across" {
  quarter = shaped_cloud(50, id => if id % columns < 6 { 30 } else { 0 })
  expect verdict_on(quarter) == "3.2 g, and 19 cm across. A dainty puff."
}

test "a tight cloud that's 2 cm wide is 2 cm across" {
  expect verdict_on(shaped_cloud(14, _ => 2))
    == "0.8 g, and 2 cm across. That's more of a lollipop."
}

test "the praise goes by the rounded figure" {
  for (layers, ending) in [
    (18, "19 cm across. A dainty puff."),
    (19, "20 cm across. Light as air!"),
    (38, "39 cm across. Light as air!"),
  ] {
    expect verdict_on(shaped_cloud(50, _ => layers)).ends_with(ending)
  }

  // This one is 39.62 centimeters wide.
  expect verdict_on(shaped_cloud(49, _ => 39)).ends_with("40 cm across. The pride of the fair!")
}

// Two piles of 44 wisps stand opposite each other, and the other 430 share the rest.
fn wide_cloud(milligrams: Int) -> Cloud {
  (left, right) = (pile_at(8, 0), pile_at(8, 12))
  spare = milligrams - 2 * 44 - 430 * 11
  shaped_cloud(50, id => if id == left or id == right { 44 } else if id < spare { 12 } else { 11 })
}

test "the pride of the fair has to weigh 5 g" {
  (light, heavy) = (wide_cloud(4999), wide_cloud(5000))
  expect light.milligrams == 4999 and heavy.milligrams == 5000
  expect verdict_on(light) == "4.9 g, and 45 cm across. Light as air!"
  expect verdict_on(heavy) == "5.0 g, and 45 cm across. The pride of the fair!"
}

test "a cloud of 12.651 g isn't said to weigh 12.7" {
  big = shaped_cloud(50, id => if id < 123 { 30 } else { 29 })
  expect big.milligrams == 12_651 and verdict_on(big).starts_with("12.6 g")
}

// Works from the angles of the patches, by the law of cosines, and uses nothing of shape.stet's.
fn plain_width(cloud: Cloud) -> F64 {
  var reaches = [0.0; 24]
  for id, pile in cloud.piles {
    rows_from_end = min(F64(min(id / 24, 17 - id / 24)) + 0.5, 7.0)
    from_axis = (0.7 + F64(pile.height) / 100.0) * (rows_from_end / 7.0 * pi / 2.0).sin()
    reaches[id % 24] = max(reaches[id % 24], from_axis)
  }

  var width = 0.0
  for i, a in reaches {
    for j, b in reaches {
      width = max(width, (a * a + b * b - 2.0 * a * b * (F64(i - j) * pi / 12.0).cos()).sqrt())
    }
  }

  width
}

fn plain_praise(loft: Int, across: Int, milligrams: Int) -> Str {
  if loft < 25 { return "That's more of a lollipop." }
  if loft < 45 { return "It's a little dense." }
  if across < 20 { return "A dainty puff." }
  if across >= 40 and milligrams >= 5000 { "The pride of the fair!" } else { "Light as air!" }
}

type Grams = Decimal(1)
type Layers = Int where 1 <= it <= 27

// Each of the twelve parts is a third of the stick's length, and a quarter of the way round it.
test "a cloud of any shape is given its weight, its width, and the praise that goes with it" (
  loft: Loft,
  parts: [Layers?; 12],
) {
  cloud = shaped_cloud(loft, id => parts[id / 144 * 4 + id % 24 / 6] else 0)
  if cloud.milligrams == 0 { return }
  verdict = verdict_on(cloud)
  grams = Grams.read(verdict.words().list()[0]) else panic("no weight in {verdict}")
  expect grams.units * 100 <= cloud.milligrams < (grams.units + 1) * 100
  across = verdict.words().list()[3].to_int() else panic("no size in {verdict}")
  expect (F64(across) - plain_width(cloud)).abs() <= 0.501
  expect verdict.ends_with("across. {plain_praise(loft, across, cloud.milligrams)}")
}

test "a hand that keeps still while a cloud is served isn't told to slow down" {
  var world = world_at_work()
  run(edit world, 120)
  world.obey(:serve)
  run(edit world, 30)
  expect advice_for(world, false) is :carry_on
}

test "a hand that goes round the bowl in a second and a half is told to slow down" {
  var world = world_at_work()
  play(edit world, [Spell { scoop: :mint, move: :wait, habit: :circle(80, -67) }], _ => {})
  expect advice_for(world, false) is :slow_down
}

test "a cloud that's served open gets the same verdict and weight, and stands closed" {
  set_time_limit(2m)
  var shut = finished_cloud(), open = finished_cloud()
  weight = shut.sugar.cloud.milligrams
  open.obey(:tear_open)
  run(edit open, each(20, 60, 120))
  shut.obey(:serve)
  open.obey(:serve)
  expect verdict_on(open.stand.exhibits[0].treat.cloud)
    == verdict_on(shut.stand.exhibits[0].treat.cloud)
  expect shut.sugar.served == weight and open.sugar.served == weight

  // An exhibit that's still is drawn once and for all, so it has to be shut by then.
  while not open.stand.exhibits[0].is_still() { open.step() }
  expect open.stand.exhibits[0].treat.book is none and open.parts().size == 1
  expect open.stand.exhibits[0].treat.cloud == shut.stand.exhibits[0].treat.cloud
}
