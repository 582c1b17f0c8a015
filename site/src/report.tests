import ./rules/cloud { columns, pile_at }
import ./rules/helpers { shaped_cloud }

test "a cloud that lies 15 cm thick all round is 31 cm across" {
  expect verdict_on(shaped_cloud(50, _ => 30)) == "13.0 g, and 31 cm across. Light as air!"
}

test "a quarter of that cloud is 19 cm across" {
  quarter = shaped_cloud(50, id => if id % columns < 6 { 30 } else { 0 })
  expect verdict_on(quarter) == "3.2 g, and 19 cm across. A dainty puff."
}

test "a tight cloud that's 2 cm wide is 2 cm across" {
  expect verdict_on(shaped_cloud(14, _ => 2))
    == "0.9 g, and 2 cm across. That's more of a lollipop."
}

// Two piles of 44 wisps stand opposite each other, and the other 430 share the rest.
fn wide_cloud(milligrams: Int) -> Cloud {
  (left, right) = (pile_at(8, 0), pile_at(8, 12))
  spare = milligrams - 2 * 44 - 430 * 11
  shaped_cloud(50, id => if id == left or id == right { 44 } else if id < spare { 12 } else { 11 })
}

test "the pride of the fair has to weigh 5 g" {
  (light, heavy) = (wide_cloud(4999), wide_cloud(5000))
  expect light.milligrams == 4999 and heavy.milligrams == 5000
  expect verdict_on(light) == "5.0 g, and 45 cm across. Light as air!"
  expect verdict_on(heavy) == "5.0 g, and 45 cm across. The pride of the fair!"
}
