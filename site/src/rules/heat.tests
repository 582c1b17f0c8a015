fn share_of(form: Form, degrees: Degrees) -> Int {
  List.filled_by(100, luck => form_at(degrees, luck)).count(made => made == some(form))
}

test "cold sugar stays in the cup" (luck: Percent) { expect form_at(149, luck) is none }

test "threads give way to stubs as the head cools, and to beads as it overheats" {
  expect [172, 170, 166, 160, 150].map(degrees => share_of(:stub, degrees)) == [0, 50, 80, 95, 100]
  expect [192, 194, 198, 204, 220].map(degrees => share_of(:bead, degrees)) == [0, 50, 80, 95, 100]
}
