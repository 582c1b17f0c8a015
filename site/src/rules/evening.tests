import ./helpers { cloud_for, pass, weighed_cloud }

// The next order appears within three seconds.
fn next_order(edit evening: Evening) -> Order {
  for _ in 0..180 {
    if evening.order() is some(order) { return order }
    evening.step(true)
  }

  panic("no order has appeared")
}

// Each customer gets a perfect cloud, but the first few get theirs late.
fn serve_all(edit evening: Evening, late: Int) {
  for k in 0..5 {
    order = next_order(edit evening)
    pass(edit evening, if k < late { 1801 } else { 1800 })
    expect not evening.is_closed() and evening.offer(cloud_for(order)) is not none
  }

  expect evening.is_closed()
}

test "five customers pay in turn, and then nobody does" {
  var evening = Evening(1)
  serve_all(edit evening, 2)
  expect evening.payments == [4, 4, 5, 5, 5] and evening.till() == 23 and evening.best == 23
  pass(edit evening, 600)
  for order in first_orders { expect evening.offer(cloud_for(order)) is none }
  expect evening.till() == 23 and evening.order() is none
}

test "a customer who's still walking up neither buys nor refuses, and their clock hasn't begun" {
  var evening = Evening(1)
  pass(edit evening, walking_steps - 1)
  expect evening.offer(cloud_for(first_orders[each(0, 1)])) is none
  expect evening.till() == 0 and evening.since_refusal is none
  pass(edit evening, 1)
  expect evening.order() == first_orders[0] and evening.waited == 0
}

test "a customer who refuses a cloud waits on, with their clock running" {
  var evening = Evening(1)
  order = next_order(edit evening)
  pass(edit evening, 100)
  expect evening.offer(weighed_cloud([(:cherry, 1999), (:mint, 501)])) is none
  pass(edit evening, 20)
  pass(edit evening, 7, is_clock_running: false)
  expect evening.till() == 0 and evening.order() == order
  expect evening.waited == 120 and evening.since_refusal == 27

  pass(edit evening, 36_000)
  expect evening.offer(cloud_for(order))?.words() == "4 coins. Missed: time."
}

test "only an evening that closes can be the best, and nothing forgets it" {
  var evening = Evening(1)
  serve_all(edit evening, 3)
  evening.begin_next()
  expect evening.till() == 0 and evening.best == 22 and evening.orders != first_orders
  expect evening.customer() == 5 and evening.steps_away > walking_steps

  serve_all(edit evening, 1)
  evening.go_back_to_first()
  expect evening.till() == 0 and evening.best == 24 and evening.orders == first_orders
  serve_all(edit evening, 5)
  expect evening.till() == 20 and evening.best == 24
}

test "the next evening can't begin before closing time" {
  var evening = Evening(1)
  for _ in 0..5 {
    order = next_order(edit evening)
    till = evening.till()
    evening.begin_next()
    expect evening.number == 0 and evening.order() == order
    expect evening.till() == till and evening.best == 0
    _ = evening.offer(cloud_for(order))
  }
}
