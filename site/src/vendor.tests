import ./audit { Audit }

fn watch(edit world: World, edit vendor: Vendor, seconds: Int) {
  for _ in 0..seconds * steps_per_second {
    vendor.act(edit world)
    world.step()
  }
}

test "the vendor makes one large cloud after another, and serves the first open but whole" {
  set_time_limit(2m)
  var world = World.new(1), vendor = Vendor.new(1)
  while not world.is_staying_open() { watch(edit world, edit vendor, 1) }
  shown = copy world.sugar.cloud
  watch(edit world, edit vendor, 4)
  expect world.parts().size == 2 and world.stand.count == 0

  watch(edit world, edit vendor, 110)
  [first, second, ..] =
    world.stand.exhibits.map(exhibit => exhibit.treat) else panic("too few clouds were served")
  expect first.cloud == shown and first.book is none
  for treat in [first, second] {
    expect treat.cloud.radius() > 1400 and treat.cloud.piles.all(pile => pile.height > 700)
  }
}

test "the vendor carries on from wherever a visitor left off" {
  set_time_limit(2m)
  var world = World.new(1), vendor = Vendor.new(1)
  watch(edit world, edit vendor, 6)
  world.obey(:tear_open)
  for _ in 0..100 { world.step() }
  left = world.sugar.cloud.milligrams

  vendor = Vendor.new(2)
  watch(edit world, edit vendor, 6)
  expect not world.is_open_or_closing() and world.sugar.cloud.milligrams > left + 1000
}

test "the vendor keeps every color and every cold fiber, through more clouds than the stand holds" {
  set_time_limit(4m)
  var world = World.new(3), vendor = Vendor.new(3)
  var audit = Audit(world)
  for _ in 0..480 * steps_per_second {
    vendor.act(edit world)
    world.step()
    audit.check(world)
  }

  expect world.stand.count > world.stand.exhibits.size
}
