// These tests check what goes on, and what stops, while a question or the help is up.
import test_tabs { css, wait }
import ./rules/sugar { Tally }
import ./visits {
  advice, click_and_wait, figures, open_page, open_stall, open_stall_in, open_torn_cloud, point_at,
  press_and_wait, question, seconds_left,
}

with test_tabs

// At 60 frames a second, the figures that show may be a few frames old.
test "a held stick gains nothing while a question or the help is up, and twirls again after" {
  set_time_limit(8m)
  tab = open_stall_in(1280, 760)
  tab.point_at(css("canvas"), 830.0, 400.0)
  tab.pointer_down()
  wait(4s)
  tab.set_frame_rate(60)
  wait(150ms)
  tab.press("1")
  tab.press(each("w", "v", "?"))
  wait(20ms)
  (cloud, seconds) = (figures(tab).cloud, seconds_left(tab))
  expect tab.is_visible(css("dialog")) and cloud > 400

  tab.set_frame_rate(10)
  for _ in 0..10 {
    wait(4s)
    shown = figures(tab)
    expect shown.cloud == cloud and seconds_left(tab) == seconds
    expect shown.cup + shown.air + shown.bowl + shown.cloud + shown.served == shown.poured == 6000
  }

  expect figures(tab).cup == 0
  press_and_wait(tab, ["escape", "1"])
  wait(5s)
  expect figures(tab).cloud > cloud + 100 and seconds_left(tab) <= seconds - 5
}

test "a pinch that's held through the help takes no second tuft" {
  set_time_limit(4m)
  tab = open_torn_cloud()
  whole = figures(tab).cloud
  point_at(tab, -25.0, -22.0)
  tab.pointer_down()
  wait(500ms)
  pinched = figures(tab).cloud
  tab.press("?")
  wait(5s)
  press_and_wait(tab, ["escape"])
  wait(1s)
  expect figures(tab).cloud == pinched < whole and not tab.is_visible(css("dialog"))
}

test "the vendor works on behind the help" {
  set_time_limit(4m)
  tab = open_page()
  press_and_wait(tab, ["?"])
  before = figures(tab).cloud
  wait(5s)
  expect figures(tab).cloud > before + 1000 and tab.is_visible(css("dialog"))
}

test "the machine runs on behind a question, and the keys are dead wherever the focus is" {
  set_time_limit(4m)
  tab = open_stall()
  point_at(tab, 24.0, 0.0)
  tab.pointer_down()
  wait(4s)
  press_and_wait(tab, ["v"])
  in_cup = figures(tab).cup

  // The pointer lets go while the question is up, and then presses outside it.
  tab.pointer_up()
  tab.point_at(css("dialog"), -20.0, -20.0)
  tab.pointer_down()
  tab.pointer_up()
  press_and_wait(tab, ["s", "h", "2"])
  expect question(tab).size == 2 and figures(tab).cup < in_cup

  click_and_wait(tab, "Cancel")
  wait(500ms)
  expect figures(tab) is Tally { served: 0, poured: 3000, .. } and tab.value("Heat") == "182"
  expect advice(tab).starts_with("Hold the stick down")
}
