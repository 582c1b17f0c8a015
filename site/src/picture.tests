// These tests draw the page on a software GPU, and look in the picture.
import test_tabs { BrowserTab, TestColor, css, wait }
import ./rules/sugar { Tally }
import ./visits { color_at, figures, open_stall, open_torn_cloud, point_at }

with test_tabs

// Drawing in software is slow, so it's only turned on for the frames that a test looks at.
fn take_picture(tab: BrowserTab) {
  tab.set_gpu_drawing(true)
  wait(200ms)
  tab.set_gpu_drawing(false)
}

// Counts the matching pixels in a line of 20, which runs down from a place.
fn count_below(tab: BrowserTab, x: F64, y: F64, matches: fn(TestColor) -> Bool) -> Int {
  List.filled_by(20, k => color_at(tab, x, y + F64(k) * 0.5)).count(matches)
}

// The same for a line that runs to the right, and is twice as long.
fn count_beside(tab: BrowserTab, x: F64, y: F64, matches: fn(TestColor) -> Bool) -> Int {
  List.filled_by(20, k => color_at(tab, x + F64(k), y)).count(matches)
}

fn is_pink(color: TestColor) -> Bool { color.r > 130 and color.r > color.b > color.g + 10 }

fn is_paper(color: TestColor) -> Bool { color.r > 170 and color.g > 160 and color.b > 150 }

fn is_green(color: TestColor) -> Bool { color.g > 150 and color.g > color.b > color.r + 15 }

fn is_syrup(color: TestColor) -> Bool { color.r > 130 and color.r > 2 * color.g }

fn is_blue(color: TestColor) -> Bool { color.b > 170 and color.b > color.g > color.r + 20 }

// The cloud is pink inside and blue outside.
fn wind_two_layers(tab: BrowserTab) {
  point_at(tab, 24.0, 0.0)
  tab.pointer_down()
  wait(5s)
  tab.press("4")
  wait(2s)
  tab.press("4")
  wait(15s)
  tab.pointer_up()
}

fn is_glazed(color: TestColor) -> Bool { color.r > color.b + 8 }

fn is_bright(color: TestColor) -> Bool { color.r + color.g + color.b > 330 }

test "the machine is drawn, and threads fill its bowl" {
  set_time_limit(4m)
  tab = open_stall()
  take_picture(tab)
  (enamel, heater) = (color_at(tab, 4.2, 41.0), color_at(tab, 0.0, 4.9))
  expect enamel.r > 120 and enamel.r > 2 * enamel.g
  expect heater.r > 150 and heater.r > heater.g > heater.b
  expect count_below(tab, 0.0, -28.0, is_pink) == 0

  wait(6s)
  take_picture(tab)
  expect count_below(tab, 0.0, -28.0, is_pink) >= 5
}

test "the stick follows the pointer, and holding it down winds a cloud" {
  set_time_limit(4m)
  tab = open_stall()
  point_at(tab, 24.0, 0.0)
  tab.pointer_down()
  wait(8s)

  // The cloud is lifted clear of the bowl, so that threads can't be mistaken for it.
  tab.pointer_up()
  point_at(tab, 24.0, -45.0)
  wait(2s)
  take_picture(tab)
  expect count_below(tab, 26.0, -50.0, is_pink) == 20
  expect count_below(tab, 40.0, -50.0, is_pink) == 0
  expect count_below(tab, 24.0, -15.0, is_paper) >= 5
}

test "the stall has a striped awning, a green counter, and a fair beyond it" {
  set_time_limit(4m)
  tab = open_stall()
  take_picture(tab)
  (red, cream) = (color_at(tab, 0.0, -59.0), color_at(tab, 12.0, -59.0))
  expect red.r > 140 and red.g < 70 and cream.r > 170 and cream.g > 150

  (lamp, hub) = (color_at(tab, 6.0, -54.0), color_at(tab, -50.0, -41.0))
  (sky, counter) = (color_at(tab, 6.0, -42.0), color_at(tab, -70.0, 42.0))
  expect lamp.r > 240 and hub.r > 240
  expect sky.b > sky.r > sky.g and sky.b < 110
  expect counter.g > counter.r + 25

  // The big top's roof is redder than the sky.
  expect count_below(tab, 57.5, -39.0, color => color.r > color.b) == 20
}

test "a jar that's pressed flies over the cup, and pours its sugar in" {
  set_time_limit(4m)
  tab = open_stall()
  take_picture(tab)
  expect is_green(color_at(tab, -70.0, 21.0)) and is_pink(color_at(tab, 0.0, -4.5))

  point_at(tab, -70.0, 19.0)
  tab.pointer_down()
  tab.pointer_up()
  wait(1s)
  take_picture(tab)
  expect not is_green(color_at(tab, -70.0, 21.0))
  expect is_green(color_at(tab, -9.5, -39.0)) and is_green(color_at(tab, 0.0, -4.5))
  expect count_below(tab, -0.8, -24.0, is_green) >= 12
}

test "overheated sugar lands in the bowl as beads" {
  set_time_limit(4m)
  tab = open_stall()
  tab.type("Heat", "220")
  wait(12s)
  take_picture(tab)
  expect count_beside(tab, -20.0, -25.0, is_syrup) + count_beside(tab, 0.0, -25.0, is_syrup) >= 4
}

test "a cloud that's torn open shows its layers on both halves, and a pinch pulls a tuft away" {
  set_time_limit(6m)
  tab = open_stall()
  expect tab.is_disabled("Tear open")
  wind_two_layers(tab)
  point_at(tab, -25.0, -22.0)
  wait(2s)
  take_picture(tab)
  expect count_below(tab, -23.0, -27.0, is_blue) == 20

  tab.click("Tear open")
  wait(3s)
  take_picture(tab)
  expect count_below(tab, -23.0, -27.0, is_pink) >= 12 and is_blue(color_at(tab, -34.0, -20.0))
  expect count_beside(tab, -2.0, -22.0, is_pink) >= 3
  expect not is_blue(color_at(tab, -65.0, -30.0)) and is_bright(color_at(tab, -34.0, -15.0))

  point_at(tab, -34.0, -20.0)
  tab.pointer_down()
  wait(200ms)
  point_at(tab, -65.0, -30.0)
  wait(1s)
  take_picture(tab)
  expect is_blue(color_at(tab, -65.0, -30.0))

  // The bowl's dark floor shows through the bite. Higher up, there are blue threads behind it.
  expect not is_bright(color_at(tab, -34.0, -15.0))
  expect tab.is_visible("Close it")
}

// The right half's middle is at (9, -22), and the bowl's dark wall is behind its lower right side.
test "the right half stays up, shows its own bite, and is seen to swing shut" {
  set_time_limit(6m)
  tab = open_stall()
  wind_two_layers(tab)
  wait(15s)
  before = figures(tab)
  tab.click("Tear open")
  wait(30s)
  take_picture(tab)
  expect figures(tab) == before
  expect count_below(tab, 9.0, -27.0, is_pink) == 20 and is_blue(color_at(tab, 17.0, -17.5))
  expect count_beside(tab, -16.0, -26.0, is_pink) == 0

  point_at(tab, 14.0, -22.0)
  tab.pointer_down()
  wait(200ms)
  point_at(tab, 65.0, -30.0)
  wait(1s)
  take_picture(tab)
  expect is_blue(color_at(tab, 68.0, -30.0)) and not is_bright(color_at(tab, 17.0, -17.5))

  // Partway, its cherry core has moved to the left. A second later, it's hidden.
  tab.pointer_up()
  point_at(tab, -25.0, -22.0)
  wait(3s)
  tab.press("b")
  take_picture(tab)
  expect count_beside(tab, -16.0, -26.0, is_pink) >= 3
  wait(600ms)
  take_picture(tab)
  expect not is_bright(color_at(tab, 2.5, -14.0)) and is_blue(color_at(tab, -26.0, -29.0))
}

test "a cloud that's served sets off fireworks, and stays on the stand even if the GPU is lost" {
  set_time_limit(6m)
  tab = open_stall()
  expect tab.is_disabled("Serve")
  wind_two_layers(tab)
  wait(1s)
  wound = figures(tab).cloud
  take_picture(tab)
  expect not is_blue(color_at(tab, 47.0, -33.0))
  expect count_beside(tab, -10.0, -43.0, is_bright) == 0

  tab.click("Serve")
  wait(2s)
  expect figures(tab).cloud == 0 and figures(tab).served == wound > 4000
  expect tab.has_text(css(".toast"), "cm across. Light as air!")

  take_picture(tab)
  expect [-46.0, -43.0, -40.0, -37.0].sum(
    y => count_beside(tab, -10.0, y, is_bright) + count_beside(tab, 10.0, y, is_bright)
  ) >= 5

  tab.lose_gpu(missing_for: 1s)
  wait(5s)
  take_picture(tab)
  expect is_blue(color_at(tab, 47.0, -33.0))
}

test "sugar that's left in the bowl melts into a glaze of its own color" {
  set_time_limit(4m)
  tab = open_stall()
  take_picture(tab)
  expect count_beside(tab, -10.0, -15.5, is_glazed) == 0

  for _ in 0..3 {
    tab.click("Pour cherry")
    wait(2s)
  }

  wait(28s)
  take_picture(tab)
  expect count_beside(tab, -10.0, -15.5, is_glazed) >= 15
}

test "a wipe leaves a glaze of cherry, and no threads" {
  set_time_limit(4m)
  tab = open_stall()
  wait(5s)
  take_picture(tab)
  expect count_below(tab, 0.0, -28.0, is_pink) >= 5
  expect count_beside(tab, -10.0, -17.0, is_glazed) < 15

  tab.click("Wipe down")
  take_picture(tab)
  expect figures(tab) == Tally { bowl: 3000, poured: 3000 }
  expect count_beside(tab, -10.0, -17.0, is_glazed) >= 15
  expect count_below(tab, 0.0, -28.0, is_pink) == 0 and not is_pink(color_at(tab, 0.0, -4.5))
  expect [-15.0, 15.0].sum(x => count_below(tab, x, 11.0, is_pink)) == 0
}

test "threads fly over the bowl's floor, and stubs from a cool head come to rest on it" {
  set_time_limit(4m)
  tab = open_stall()
  wait(3s)
  take_picture(tab)
  expect [-15.0, 15.0].sum(x => count_below(tab, x, 11.0, is_pink)) >= 4

  // By now the cup is empty, and all the threads have landed by the wall.
  wait(16s)
  take_picture(tab)
  expect figures(tab).air == 0
  expect [9.0, 11.0, 13.0].sum(y => count_beside(tab, -32.0, y, is_pink)) == 0

  tab.type("Heat", "155")
  tab.click("Pour cherry")
  wait(20s)
  take_picture(tab)
  expect figures(tab).air == 0
  expect [9.0, 11.0, 13.0].sum(y => count_beside(tab, -32.0, y, is_pink)) >= 4
}

fn has_ring_at(tab: BrowserTab, x: F64, y: F64) -> Bool {
  [(2.5, 0.0), (-2.5, 0.0), (0.0, 2.5), (0.0, -2.5)].all(((across, down)) => {
    color = color_at(tab, x + across, y + down)
    color.r + color.g + color.b > 750
  })
}

test "a visitor with only a keyboard can see where a pinch will close" {
  set_time_limit(4m)
  tab = open_torn_cloud()
  tab.press_in(css("canvas"), "left")
  take_picture(tab)
  expect has_ring_at(tab, 32.4, 2.0)
}

// The first place is over the cloud, and the others are well clear of it.
test "the ring follows each arrow, Space pinches at it, and the pointer puts it away" {
  set_time_limit(6m)
  tab = open_torn_cloud()
  for (key, from, to) in [
    ("left", (-25.0, -22.0), (-26.6, -22.0)),
    ("right", (40.0, -40.0), (41.6, -40.0)),
    ("up", (-50.0, 10.0), (-50.0, 8.4)),
    ("down", (10.0, -50.0), (10.0, -48.4)),
  ] {
    point_at(tab, from.0, from.1)
    tab.press_in(css("canvas"), key)
    before = figures(tab).cloud
    tab.press("space")
    take_picture(tab)
    expect has_ring_at(tab, to.0, to.1) and (figures(tab).cloud < before) == (key == "left")
  }

  point_at(tab, 10.0, -48.4)
  take_picture(tab)
  expect not has_ring_at(tab, 10.0, -48.4)
}

// A waiting customer's face is at (-26, -43), and this is the bridge of their nose.
fn has_customer(tab: BrowserTab) -> Bool {
  color = color_at(tab, -25.4, -43.0)
  color.r > 170 and color.r > color.g + 20 and color.g > color.b + 20
}

fn has_top_hat(tab: BrowserTab) -> Bool {
  color = color_at(tab, -26.0, -51.5)
  color.b > color.g > 70 and (color.r - color.g).abs() < 6
}

fn is_inside_mouth(color: TestColor) -> Bool { color.r > 2 * color.g }

test "a customer walks up, grins at their cloud and carries it off, and another comes" {
  set_time_limit(6m)
  tab = open_stall()
  take_picture(tab)
  expect not has_customer(tab)
  point_at(tab, 24.0, 0.0)
  tab.pointer_down()
  wait(7s)
  take_picture(tab)
  expect has_customer(tab) and not has_top_hat(tab) and not is_pink(color_at(tab, -10.5, -49.0))
  expect count_below(tab, -25.4, -40.5, is_inside_mouth) <= 2

  tab.press("s")
  wait(1100ms)
  take_picture(tab)
  expect is_pink(color_at(tab, -10.5, -49.0)) and not is_pink(color_at(tab, 47.0, -33.0))
  expect count_below(tab, -25.0, -40.5, is_inside_mouth) >= 3

  wait(5s)
  take_picture(tab)
  expect has_customer(tab) and has_top_hat(tab) and not is_pink(color_at(tab, -10.5, -49.0))
}
