test "a jar pours one scoop while it's over the cup, and goes back" {
  var jar = Jar { flavor: :mint }, sugar = Sugar()
  jar.pick_up()
  for step in 0..200 {
    if step == 40 { jar.pick_up() }
    jar.advance(edit sugar)
    expect not jar.is_flowing or jar.lift() > 0.99
  }

  expect sugar.poured == 3000 and sugar.cup.all(flavor => flavor == :mint)
  expect jar.lift() == 0
}

test "nothing flows into a full cup" {
  var jar = Jar { flavor: :mint }, sugar = Sugar()
  sugar.pour(:grape, 12_000)
  jar.pick_up()
  for _ in 0..50 { jar.advance(edit sugar) }
  expect not jar.is_flowing and sugar.poured == 12_000
}

test "each jar is found where it stands, and none is in the bowl" (flavor: Flavor) {
  expect standing_at(home_of(flavor)) == some(flavor)
  expect standing_at(vec2(-57, 0)) is none
}
