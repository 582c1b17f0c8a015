import test_tabs { becomes_true, css, wait }
import ./rules/sugar { Tally }
import ./visits { advice, figures, open_stall, open_stall_in, press_and_wait, verdict, wind_scoops }

with test_tabs

test "the figures say where the sugar is, and add up to what was poured" {
  set_time_limit(4m)
  tab = open_stall()
  tab.click("Pour lemon")
  tab.press("5")
  wait(3s)
  expect tab.texts(css(".figures dd")).last() == "9.000 g"
  Tally { cup, air, bowl, cloud, served, .. } = figures(tab)
  expect cup + air + bowl + cloud == 9000
  expect cup > 7500 and air > 500 and air > bowl > 0 and cloud == 0 and served == 0
}

test "the page says what's wrong with the heat" {
  set_time_limit(4m)
  tab = open_stall()
  tab.click("Pour mint")
  for (degrees, words) in [(220, "Too hot"), (140, "too cold to melt"), (160, "Too cool")] {
    tab.type("Heat", "{degrees}")
    wait(5s)
    expect tab.is_visible("{degrees} °C") and advice(tab).contains(words)
  }

  tab.press("h")
  expect tab.value("Heat") == "164"
}

test "C and H move the heat by 4 degrees, and stop at its ends" {
  set_time_limit(4m)
  tab = open_stall_in(1280, 760)
  for (key, times, degrees) in [
    ("c", 1, 178),
    ("h", 11, 220),
    ("c", 1, 216),
    ("c", 20, 140),
    ("h", 1, 144),
  ] {
    for _ in 0..times { tab.press(key) }
    expect tab.is_visible("{degrees} °C")
  }
}

test "a jar that's going home takes no press, and one that has got there does" {
  set_time_limit(4m)
  (between, poured) = each((1500ms, 6000), (2s, 9000))
  tab = open_stall_in(1280, 760)
  tab.press("w")
  tab.press("3")
  wait(between)
  tab.press("3")
  wait(4s)
  expect figures(tab).poured == poured
}

test "a cloud that's pinched to under 0.4 g can be closed, but not served or opened again" {
  set_time_limit(4m)
  tab = open_stall_in(1280, 760)
  wind_scoops(tab, [], up_to: 900)
  press_and_wait(tab, ["t"])
  wait(2s)

  // These are on its two halves.
  for x in [484.0, 534.0] {
    if figures(tab).cloud < 400 { break }
    tab.point_at(css("canvas"), x, 268.0)
    tab.pointer_down()
    tab.pointer_up()
    wait(300ms)
  }

  left = figures(tab).cloud
  expect 0 < left < 400 and tab.is_enabled("Close it") and tab.is_disabled("Serve")
  press_and_wait(tab, ["s"])
  expect figures(tab).served == 0 and verdict(tab).is_empty()

  tab.press("b")
  wait(2s)
  press_and_wait(tab, ["t"])
  wait(2s)
  expect figures(tab).cloud == left and tab.is_disabled("Tear open") and tab.is_enabled("Wipe down")
}

test "the advice says that a cloud is full, except while it's torn open" {
  set_time_limit(6m)
  full = "What a cloud! It can't hold any more."
  tab = open_stall_in(1280, 760)
  tab.point_at(css("canvas"), 827.0, 405.0)
  tab.pointer_down()
  for _ in 0..60 {
    if advice(tab) == full { break }
    if figures(tab).cup < 3000 { tab.press("1") }
    wait(1s)
  }

  expect advice(tab) == full
  press_and_wait(tab, ["t"])
  expect advice(tab) == "Pinch the cloud and pull to tear off a tuft."
  tab.pointer_up()
  tab.press("b")
  wait(2s)
  expect advice(tab) == full
}
