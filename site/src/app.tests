// These tests are about the page as a whole.
import test_tabs { wait }
import ./visits { advice, figures, open_page, open_stall_in, point_at, seconds_left }

with test_tabs

test "the vendor is at work when the page opens, until the visitor takes the stick" {
  set_time_limit(4m)
  tab = open_page()
  point_at(tab, 0.0, -45.0)
  wait(1s)
  at_first = figures(tab).cloud
  wait(1s)
  expect figures(tab).cloud > at_first > 2000 and advice(tab).starts_with("The vendor")

  tab.press("1")
  tab.pointer_down()
  tab.pointer_up()
  wait(1s)
  left = figures(tab).cloud
  wait(1s)
  expect figures(tab).cloud == left and advice(tab).starts_with("Hold the stick down")

  tab.click("Watch the vendor")
  wait(200ms)
  tab.click("Go ahead")
  wait(3s)
  expect figures(tab).cloud > left
}

test "a browser with no GPU is told so" {
  tab = test_tabs.open_tab("/")
  expect tab.is_visible("This page needs WebGPU.")
}

test "the page survives being pressed at random" {
  set_time_limit(4m)
  open_page().run_random_steps(25)
}

test "a minute in a hidden tab costs next to no time and no sugar" {
  set_time_limit(4m)
  tab = open_stall_in(1280, 760)
  wait(4s)
  (seconds, in_cup) = (seconds_left(tab), figures(tab).cup)
  tab.hide()
  wait(1m)
  tab.show()
  wait(200ms)
  expect 0 <= seconds - seconds_left(tab) <= 1 and 0 < in_cup - figures(tab).cup < 300
}
