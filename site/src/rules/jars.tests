test "a jar pours one scoop while it's over the cup, and goes back" {
  var jar = Jar { flavor: :mint }, sugar = Sugar()
  jar.pick_up()
  for step in 0..200 {
    if step == 40 { jar.pick_up() }
    jar.advance(edit sugar)
    expect not jar.is_flowing or jar.lift() > 0.99
  }

  expect sugar.poured == 3000 and sugar.cup.all(flavor => flavor == :mint)
  expect jar.lift() == 0
}

// A jar that has been picked up, and has gone so many steps.
fn jar_after(steps: Int, edit sugar: Sugar) -> Jar {
  var jar = Jar { flavor: :mint }
  jar.pick_up()
  for _ in 0..steps { jar.advance(edit sugar) }
  jar
}

test "a jar that's sent back at any moment pours no more, and sinks home in half a second" {
  var sugar = Sugar()
  var jar = jar_after(each(0..=trip_steps), edit sugar)
  var lift = jar.lift()
  poured = sugar.poured
  jar.send_back()
  expect jar.lift() == lift
  for _ in 0..30 {
    expect not jar.is_flowing
    jar.advance(edit sugar)
    expect 0 <= replace(edit lift, jar.lift()) - jar.lift() < 0.06
  }

  expect jar.step == 0 and sugar.poured == poured
}

test "a jar that's pressed again after it was sent back pours one whole scoop" {
  var sugar = Sugar()
  var jar = jar_after(each(0, 10, 30, 50, 80, 100), edit sugar)
  jar.send_back()
  for _ in 0..each(0, 5, 60) { jar.advance(edit sugar) }
  poured = sugar.poured
  jar.pick_up()
  for _ in 0..200 { jar.advance(edit sugar) }
  expect sugar.poured == poured + 3000 and jar.step == 0
}

test "nothing flows into a full cup" {
  var jar = Jar { flavor: :mint }, sugar = Sugar()
  sugar.pour(:grape, 12_000)
  jar.pick_up()
  for _ in 0..50 { jar.advance(edit sugar) }
  expect not jar.is_flowing and sugar.poured == 12_000
}

test "each jar is found where it stands, and none is in the bowl" (flavor: Flavor) {
  expect standing_at(home_of(flavor)) == some(flavor)
  expect standing_at(vec2(-57, 0)) is none
}
