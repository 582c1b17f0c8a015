// These tests are about the page as a whole.
import test_tabs { becomes_true, css, wait }
import ./visits {
  advice, card, click_and_wait, figures, open_page, open_stall_in, open_window, point_at,
  seconds_left, verdict, wait_for_order,
}

with test_tabs

// The places are round the one that README.md gives, and the visitor is quick or slow at each step.
test "README.md's first sale plays as it's shown" {
  set_time_limit(6m)
  (x, y) = each((820.0, 405.0), (790.0, 380.0), (850.0, 430.0))
  pause = each(300ms, 2s)
  tab = open_window(1280, 760)
  wait(pause)
  click_and_wait(tab, "Start afresh")
  wait_for_order(tab)
  expect card(tab).headline == "Cherry, 2 to 3 g."
  wait(pause)
  tab.click("Pour cherry")
  wait(pause)
  tab.point_at(css("canvas"), x, y)
  tab.pointer_down()
  expect becomes_true(10s, () => card(tab).earnings.starts_with("Earns 5 coins"))
  expect card(tab).points.has("Weight : met")
  wait(pause / 2)
  tab.pointer_up()
  wait(pause)
  click_and_wait(tab, "Serve")
  expect verdict(tab).ends_with(" cm across. A dainty puff. 5 coins!")
  expect card(tab).customer == "Customer 2 of 5" and card(tab).till == "Till: 5"
}

test "the vendor is at work when the page opens, until the visitor takes the stick" {
  set_time_limit(4m)
  tab = open_page()
  point_at(tab, 0.0, -45.0)
  wait(1s)
  at_first = figures(tab).cloud
  wait(1s)
  expect figures(tab).cloud > at_first > 2000 and advice(tab).starts_with("The vendor")

  tab.press("1")
  tab.pointer_down()
  tab.pointer_up()
  wait(1s)
  left = figures(tab).cloud
  wait(1s)
  expect figures(tab).cloud == left and advice(tab).starts_with("Hold the stick down")

  tab.click("Watch the vendor")
  wait(200ms)
  tab.click("Go ahead")
  wait(3s)
  expect figures(tab).cloud > left
}

test "a browser with no GPU is told so" {
  tab = test_tabs.open_tab("/")
  expect tab.is_visible("This page needs WebGPU.")
}

test "the page survives being pressed at random" {
  set_time_limit(4m)
  open_page().run_random_steps(25)
}

test "a minute in a hidden tab costs next to no time and no sugar" {
  set_time_limit(4m)
  tab = open_stall_in(1280, 760)
  wait(4s)
  (seconds, in_cup) = (seconds_left(tab), figures(tab).cup)
  tab.hide()
  wait(1m)
  tab.show()
  wait(200ms)
  expect 0 <= seconds - seconds_left(tab) <= 1 and 0 < in_cup - figures(tab).cup < 300
}
