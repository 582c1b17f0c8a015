import test_tabs { BrowserTab, TestColor, css, open_blank_tab, wait }

with test_tabs

// At this size a centimeter is 4 pixels, and the head is at (320, 260).
fn open_page() -> BrowserTab {
  tab = open_blank_tab()
  tab.add_gpu()
  tab.add_touch_screen()
  tab.resize(640, 488)
  tab.set_frame_rate(10)
  tab.visit("/")
  tab.set_gpu_drawing(false)
  tab
}

// The visitor has a bare stick, a clean bowl, and a scoop of cherry in the cup.
fn open_stall() -> BrowserTab {
  tab = open_page()
  tab.click("Start afresh")
  wait(200ms)
  tab
}

// Drawing in software is slow, so it's only turned on for the frames that a test looks at.
fn take_picture(tab: BrowserTab) {
  tab.set_gpu_drawing(true)
  wait(200ms)
}

// x and y are in the world's centimeters.
fn color_at(tab: BrowserTab, x: F64, y: F64) -> TestColor {
  tab.color_at(css("canvas"), 320.0 + x * 4.0, 260.0 + y * 4.0)
}

// Counts the matching pixels in a line of 20, which runs down from a place.
fn count_below(tab: BrowserTab, x: F64, y: F64, matches: fn(TestColor) -> Bool) -> Int {
  List.filled_by(20, k => color_at(tab, x, y + F64(k) * 0.5)).count(matches)
}

fn is_pink(color: TestColor) -> Bool { color.r > 130 and color.r > color.b > color.g + 10 }

test "the machine is drawn, and threads fill its bowl" {
  set_time_limit(2m)
  tab = open_stall()
  take_picture(tab)
  (enamel, heater) = (color_at(tab, 4.2, 41.0), color_at(tab, 0.0, 4.9))
  expect enamel.r > 120 and enamel.r > 2 * enamel.g
  expect heater.r > 150 and heater.r > heater.g > heater.b
  expect count_below(tab, 0.0, -28.0, is_pink) == 0

  tab.set_gpu_drawing(false)
  wait(6s)
  take_picture(tab)
  expect count_below(tab, 0.0, -28.0, is_pink) >= 5
}

fn point_at(tab: BrowserTab, x: F64, y: F64) {
  tab.point_at(css("canvas"), 320.0 + x * 4.0, 260.0 + y * 4.0)
}

fn is_paper(color: TestColor) -> Bool { color.r > 170 and color.g > 160 and color.b > 150 }

test "the stick follows the pointer, and holding it down winds a cloud" {
  set_time_limit(2m)
  tab = open_stall()
  point_at(tab, 24.0, 0.0)
  tab.pointer_down()
  wait(8s)

  // The cloud is lifted clear of the bowl, so that threads can't be mistaken for it.
  tab.pointer_up()
  point_at(tab, 24.0, -45.0)
  wait(2s)
  take_picture(tab)
  expect count_below(tab, 26.0, -50.0, is_pink) == 20
  expect count_below(tab, 40.0, -50.0, is_pink) == 0
  expect count_below(tab, 24.0, -15.0, is_paper) >= 5
}

test "the stall has a striped awning, a green counter, and a fair beyond it" {
  set_time_limit(2m)
  tab = open_stall()
  take_picture(tab)
  (red, cream) = (color_at(tab, 0.0, -59.0), color_at(tab, 12.0, -59.0))
  expect red.r > 140 and red.g < 70 and cream.r > 170 and cream.g > 150

  (lamp, hub) = (color_at(tab, 6.0, -54.0), color_at(tab, -50.0, -41.0))
  (sky, counter) = (color_at(tab, 6.0, -42.0), color_at(tab, -70.0, 42.0))
  expect lamp.r > 240 and hub.r > 240
  expect sky.b > sky.r > sky.g and sky.b < 110
  expect counter.g > counter.r + 25

  // The big top's roof is redder than the sky.
  expect count_below(tab, 57.5, -39.0, color => color.r > color.b) == 20
}

fn is_green(color: TestColor) -> Bool { color.g > 150 and color.g > color.b > color.r + 15 }

test "a jar that's pressed flies over the cup, and pours its sugar in" {
  set_time_limit(2m)
  tab = open_stall()
  take_picture(tab)
  expect is_green(color_at(tab, -70.0, 21.0)) and is_pink(color_at(tab, 0.0, -4.5))

  tab.set_gpu_drawing(false)
  point_at(tab, -70.0, 19.0)
  tab.pointer_down()
  tab.pointer_up()
  wait(1s)
  take_picture(tab)
  expect not is_green(color_at(tab, -70.0, 21.0))
  expect is_green(color_at(tab, -9.5, -39.0)) and is_green(color_at(tab, 0.0, -4.5))
  expect count_below(tab, -0.8, -24.0, is_green) >= 12
}

// The figures for each place in milligrams, and last of all what was poured.
fn figures(tab: BrowserTab) -> List<Int> {
  tab.texts(css(".books dd"))
    .map(text => text.replace(".", "").replace(" g", "").to_int() else panic("not a weight"))
}

fn advice(tab: BrowserTab) -> Text { tab.texts(css(".advice")).join("") }

test "the figures say where the sugar is, and add up to what was poured" {
  set_time_limit(2m)
  tab = open_stall()
  tab.click("Pour lemon")
  tab.press("5")
  wait(3s)
  expect tab.texts(css(".books dt")) == ["Cup", "Air", "Bowl", "Cloud", "Served", "Poured"]
  expect tab.texts(css(".books dd"))[5] == "9.000 g"
  [cup, air, bowl, cloud, served, _] = figures(tab) else panic("a figure is missing")
  expect cup + air + bowl + cloud == 9000
  expect cup > 7500 and air > 500 and air > bowl > 0 and cloud == 0 and served == 0
}

test "the page says what's wrong with the heat" {
  set_time_limit(2m)
  tab = open_stall()
  tab.click("Pour mint")
  for (degrees, words) in [(220, "Too hot"), (140, "too cold to melt"), (160, "Too cool")] {
    tab.type("Heat", "{degrees}")
    wait(5s)
    expect tab.is_visible("{degrees} °C") and advice(tab).contains(words)
  }

  tab.press("h")
  expect tab.value("Heat") == "164"
}

fn is_syrup(color: TestColor) -> Bool { color.r > 130 and color.r > 2 * color.g }

test "overheated sugar lands in the bowl as beads" {
  set_time_limit(2m)
  tab = open_stall()
  tab.type("Heat", "220")
  wait(12s)
  take_picture(tab)
  expect List.filled_by(40, k => color_at(tab, F64(k) - 20.0, -25.0)).count(is_syrup) >= 4
}

fn is_blue(color: TestColor) -> Bool { color.b > 170 and color.b > color.g > color.r + 20 }

// The cloud is pink inside and blue outside.
fn wind_two_layers(tab: BrowserTab) {
  point_at(tab, 24.0, 0.0)
  tab.pointer_down()
  wait(5s)
  tab.press("4")
  wait(2s)
  tab.press("4")
  wait(15s)
  tab.pointer_up()
}

test "a cloud that's torn open shows its layers on both halves, and a pinch pulls a tuft away" {
  set_time_limit(3m)
  tab = open_stall()
  expect tab.is_disabled("Tear open")
  wind_two_layers(tab)
  point_at(tab, -25.0, -22.0)
  wait(2s)
  take_picture(tab)
  expect count_below(tab, -23.0, -27.0, is_blue) == 20

  tab.set_gpu_drawing(false)
  tab.click("Tear open")
  wait(3s)
  take_picture(tab)
  expect count_below(tab, -23.0, -27.0, is_pink) >= 12 and is_blue(color_at(tab, -34.0, -20.0))
  expect List.filled_by(20, k => color_at(tab, F64(k) - 2.0, -22.0)).count(is_pink) >= 3
  expect not is_blue(color_at(tab, -65.0, -30.0))

  tab.set_gpu_drawing(false)
  point_at(tab, -34.0, -20.0)
  tab.pointer_down()
  wait(200ms)
  point_at(tab, -65.0, -30.0)
  wait(1s)
  take_picture(tab)
  expect is_blue(color_at(tab, -65.0, -30.0))
  expect tab.is_visible("Spin more")
}

test "a cloud that's served goes to the stand, and is still there after the GPU was lost" {
  set_time_limit(3m)
  tab = open_stall()
  expect tab.is_disabled("Serve")
  wind_two_layers(tab)
  wait(1s)
  wound = figures(tab)[3]
  take_picture(tab)
  expect not is_blue(color_at(tab, 47.0, -33.0))

  tab.set_gpu_drawing(false)
  tab.click("Serve")
  wait(2s)
  expect figures(tab)[3] == 0 and figures(tab)[4] == wound > 4000
  expect tab.has_text(css(".toast"), "cm across. Light as air!")

  tab.lose_gpu(missing_for: 1s)
  wait(5s)
  take_picture(tab)
  expect is_blue(color_at(tab, 47.0, -33.0))
}

test "the vendor is at work when the page opens, until the visitor takes the stick" {
  set_time_limit(2m)
  tab = open_page()
  point_at(tab, 0.0, -45.0)
  wait(1s)
  at_first = figures(tab)[3]
  wait(1s)
  expect figures(tab)[3] > at_first > 2000 and advice(tab).starts_with("The vendor")

  tab.press("1")
  tab.pointer_down()
  tab.pointer_up()
  wait(1s)
  left = figures(tab)[3]
  wait(1s)
  expect figures(tab)[3] == left and advice(tab).starts_with("Hold the stick down")

  tab.click("Watch the vendor")
  wait(3s)
  expect figures(tab)[3] > left
}

test "the keyboard can move the stick and twirl it" {
  set_time_limit(2m)
  tab = open_stall()
  tab.focus(css("canvas"))
  for _ in 0..30 { tab.press("up") }
  wait(1s)
  tab.key_down("space")
  wait(2s)
  expect figures(tab)[3] == 0

  for _ in 0..30 { tab.press("down") }
  wait(3s)
  expect figures(tab)[3] > 100
}

test "sugar that's left in the bowl melts into a glaze of its own color" {
  set_time_limit(2m)
  tab = open_stall()
  for _ in 0..3 {
    tab.click("Pour cherry")
    wait(2s)
  }

  wait(28s)
  take_picture(tab)
  is_glazed =
    List.filled_by(20, k => color_at(tab, F64(k) - 10.0, -15.5)).map(color => color.r > color.b + 8)
  expect is_glazed.count(is_found => is_found) >= 15
}

test "one finger goes on twirling while another taps a jar" {
  set_time_limit(2m)
  tab = open_stall()
  tab.finger_down(css("canvas"), 420.0, 260.0)
  tab.finger_down(css("canvas"), 40.0, 336.0, finger: 2)
  tab.finger_move(css("canvas"), 42.0, 336.0, finger: 2)
  tab.finger_up(finger: 2)
  wait(4s)
  expect figures(tab)[5] == 6000 and figures(tab)[3] > 300
}

test "the help lists the keys" {
  tab = open_stall()
  tab.click("How to play")
  expect tab.is_visible("Pour blueberry") and tab.is_visible("Hotter")
  tab.click("Back to the stall")
  expect not tab.is_visible("Hotter")
}

test "a browser with no GPU is told so" {
  tab = test_tabs.open_tab("/")
  expect tab.is_visible("This page needs WebGPU.")
}
