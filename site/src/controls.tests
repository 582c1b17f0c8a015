import test_tabs { BrowserTab, becomes_true, css, wait }
import ./rules/sugar { Tally }
import ./visits {
  advice, click_and_wait, figures, open_page, open_stall, open_torn_cloud, open_window, point_at,
  press_and_wait, question, wind_scoops,
}

with test_tabs

test "the figures say where the sugar is, and add up to what was poured" {
  set_time_limit(4m)
  tab = open_stall()
  tab.click("Pour lemon")
  tab.press("5")
  wait(3s)
  expect tab.texts(css(".books dd")).last() == "9.000 g"
  Tally { cup, air, bowl, cloud, served, .. } = figures(tab)
  expect cup + air + bowl + cloud == 9000
  expect cup > 7500 and air > 500 and air > bowl > 0 and cloud == 0 and served == 0
}

test "the page says what's wrong with the heat" {
  set_time_limit(4m)
  tab = open_stall()
  tab.click("Pour mint")
  for (degrees, words) in [(220, "Too hot"), (140, "too cold to melt"), (160, "Too cool")] {
    tab.type("Heat", "{degrees}")
    wait(5s)
    expect tab.is_visible("{degrees} °C") and advice(tab).contains(words)
  }

  tab.press("h")
  expect tab.value("Heat") == "164"
}

test "the vendor is at work when the page opens, until the visitor takes the stick" {
  set_time_limit(4m)
  tab = open_page()
  point_at(tab, 0.0, -45.0)
  wait(1s)
  at_first = figures(tab).cloud
  wait(1s)
  expect figures(tab).cloud > at_first > 2000 and advice(tab).starts_with("The vendor")

  tab.press("1")
  tab.pointer_down()
  tab.pointer_up()
  wait(1s)
  left = figures(tab).cloud
  wait(1s)
  expect figures(tab).cloud == left and advice(tab).starts_with("Hold the stick down")

  tab.click("Watch the vendor")
  wait(200ms)
  tab.click("Go ahead")
  wait(3s)
  expect figures(tab).cloud > left
}

test "the keyboard can move the stick and twirl it" {
  set_time_limit(4m)
  tab = open_stall()
  tab.focus(css("canvas"))
  for _ in 0..30 { tab.press("up") }
  wait(1s)
  tab.key_down("space")
  wait(2s)
  expect figures(tab).cloud == 0

  for _ in 0..30 { tab.press("down") }
  wait(3s)
  expect figures(tab).cloud > 100
}

test "one finger goes on twirling while another taps a jar" {
  set_time_limit(4m)
  tab = open_stall()
  tab.finger_down(css("canvas"), 420.0, 260.0)
  tab.finger_down(css("canvas"), 40.0, 336.0, finger: 2)
  tab.finger_move(css("canvas"), 42.0, 336.0, finger: 2)
  tab.finger_up(finger: 2)
  wait(4s)
  expect figures(tab).poured == 6000 and figures(tab).cloud > 300
}

test "the help lists the keys" {
  set_time_limit(4m)
  tab = open_stall()
  tab.click("How to play")
  expect tab.is_visible("Pour blueberry") and tab.is_visible("Hotter")
  row = tab.texts(css("dialog dt")).find("Wipe down") else panic("wiping isn't listed")
  expect tab.texts(css("dialog dd"))[row] == "W"
  expect tab.has_text(css("dialog"), "wipe down between orders")
  expect tab.has_text(css("dialog"), "If the cloud is open, close it first.")
  tab.click("Back to the stall")
  expect not tab.is_visible("Hotter")
}

test "a browser with no GPU is told so" {
  tab = test_tabs.open_tab("/")
  expect tab.is_visible("This page needs WebGPU.")
}

test "the page survives being pressed at random" {
  set_time_limit(4m)
  open_page().run_random_steps(25)
}

test "the stick goes on twirling while the heat is changed" {
  set_time_limit(4m)
  tab = open_stall()
  point_at(tab, 24.0, 0.0)
  tab.pointer_down()
  tab.type("Heat", "186")
  wait(4s)
  expect figures(tab).cloud > 300 and advice(tab).starts_with("That's it")
}

test "a tap that's over before the next frame still pinches the cloud" {
  set_time_limit(4m)
  tab = open_torn_cloud()
  before = figures(tab).cloud
  point_at(tab, -25.0, -22.0)
  tab.pointer_down()
  tab.pointer_up()
  wait(500ms)
  expect 0 < before - figures(tab).cloud <= 1000
}

test "Space goes on twirling while the mouse pours from a jar" {
  set_time_limit(4m)
  tab = open_stall()
  tab.focus(css("canvas"))
  tab.key_down("space")
  point_at(tab, -70.0, 19.0)
  tab.pointer_down()
  tab.pointer_up()
  point_at(tab, 24.0, 0.0)
  wait(4s)
  expect figures(tab).poured == 6000 and figures(tab).cloud > 300
}

// The inputs are Space, a finger in the bowl and a finger on a jar. This order presses or releases
// each of them from each of the eight ways that they can be held.
const every_change = [0, 1, 2, 2, 1, 2, 2, 0, 1, 2, 0, 0, 2, 0, 0, 1, 2, 0, 1, 1, 0, 1, 1, 2]

test "the stick twirls just while Space or a finger holds it, whatever else is pressed" {
  set_time_limit(4m)
  tab = open_stall()
  tab.focus(css("canvas"))
  var is_down = [false; 3]
  for input in every_change {
    is_down[input] = not is_down[input]
    match (input, is_down[input]) {
      (0, true) => tab.key_down("space")
      (0, false) => tab.key_up("space")
      (1, true) => tab.finger_down(css("canvas"), 420.0, 260.0)
      (_, true) => tab.finger_down(css("canvas"), 40.0, 336.0, finger: 2)
      (_, false) => tab.finger_up(finger: input)
    }

    wait(500ms)
    expect advice(tab).starts_with("Hold the stick") == (not is_down[0] and not is_down[1])
  }
}

// An upright phone shows no jars. One finger is twirling the stick beside the head.
fn twirl_on_a_phone() -> BrowserTab {
  tab = open_window(390, 800)
  tab.click("Start afresh")
  tab.finger_down(css("canvas"), 290.0, 410.0)
  wait(300ms)
  tab
}

fn tap_with_second_finger(tab: BrowserTab, target: Str) {
  tab.finger_down(target, 14.0, 14.0, finger: 2)
  tab.finger_up(finger: 2)
}

test "one finger goes on twirling while another taps a color's button" {
  set_time_limit(4m)
  tab = twirl_on_a_phone()
  tap_with_second_finger(tab, "Pour mint")
  wait(4s)
  expect figures(tab).poured == 6000 and figures(tab).cloud > 300
}

test "a second finger works each control that's needed while twirling, and a tap counts once" {
  set_time_limit(4m)
  tab = twirl_on_a_phone()
  for k, name in ["cherry", "lemon", "mint", "blueberry", "grape"] {
    expect becomes_true(20s, () => figures(tab).cup <= 9000)
    tap_with_second_finger(tab, "Pour {name}")
    wait(2s)
    expect figures(tab).poured == 6000 + k * 3000
  }

  tap_with_second_finger(tab, "Heat")
  expect tab.value("Heat") < "170"

  // A finger that slides off a button has changed its mind. A lone one's tap is a click as well.
  tab.finger_up()
  tab.click("Start afresh")
  wait(200ms)
  tab.click("Go ahead")
  tab.finger_down(css("canvas"), 290.0, 410.0)
  tab.finger_down("Pour lemon", 14.0, 14.0, finger: 2)
  tab.finger_move("Pour lemon", 14.0, -60.0, finger: 2)
  tab.finger_up(finger: 2)
  tab.finger_up()
  tab.tap("Pour mint")
  wait(4s)
  expect figures(tab).poured == 6000
}

test "one stray tap doesn't take the visitor's cloud" {
  set_time_limit(4m)
  tab = open_page()
  tab.click("Take the stick")
  wait(500ms)
  before = figures(tab).cloud
  tab.click(each("Start afresh", "Watch the vendor"))
  wait(2s)
  expect figures(tab).cloud == before > 2000 and not advice(tab).starts_with("The vendor")
}

test "a question says what would be lost, and only going ahead loses it" {
  set_time_limit(6m)
  tab = open_page()
  wait(25s)
  tab.click("Take the stick")
  expect becomes_true(30s, () => figures(tab).cup + figures(tab).air == 0)
  before = figures(tab)
  click_and_wait(tab, "Start afresh")
  expect question(tab) == ["Start afresh?", "You'll lose the cloud on your stick."]
  expect tab.is_focused("Cancel") and before.cloud > 12_000
  press_and_wait(tab, ["s", "t", "1", "h", "v", "w", "?", "escape"])
  wait(2s)
  expect question(tab).is_empty() and figures(tab) == before
  expect tab.value("Heat") == "182" and tab.is_visible("Tear open")

  press_and_wait(tab, ["v"])
  expect question(tab)
    == ["Watch the vendor?", "You'll lose the cloud on your stick. He'll take it, and serve it."]
  press_and_wait(tab, ["enter"])
  expect question(tab).is_empty() and figures(tab) == before and tab.is_visible("Watch the vendor")

  click_and_wait(tab, "Start afresh")
  click_and_wait(tab, "Go ahead")
  expect question(tab).is_empty()
    and figures(tab) is Tally { cloud: 0, served: 0, poured: 3000, .. }
}

test "starting afresh asks about what the visitor has served, and watching the vendor doesn't" {
  set_time_limit(4m)
  tab = open_page()
  wait(300ms)
  click_and_wait(tab, "Serve")
  click_and_wait(tab, "Start afresh")
  expect question(tab) == ["Start afresh?", "You'll lose all that you've served."]
  click_and_wait(tab, "Cancel")
  click_and_wait(tab, "Watch the vendor")
  expect question(tab).is_empty() and advice(tab).starts_with("The vendor")

  expect becomes_true(20s, () => figures(tab).cloud > 400)
  click_and_wait(tab, "Take the stick")
  click_and_wait(tab, "Start afresh")
  expect question(tab)
    == ["Start afresh?", "You'll lose the cloud on your stick, and all that you've served."]
}

test "the machine runs on behind a question, and the keys are dead wherever the focus is" {
  set_time_limit(4m)
  tab = open_stall()
  point_at(tab, 24.0, 0.0)
  tab.pointer_down()
  wait(4s)
  press_and_wait(tab, ["v"])
  in_cup = figures(tab).cup

  // The pointer lets go while the question is up, and then presses outside it.
  tab.pointer_up()
  tab.point_at(css("dialog"), -20.0, -20.0)
  tab.pointer_down()
  tab.pointer_up()
  press_and_wait(tab, ["s", "h", "2"])
  expect question(tab).size == 2 and figures(tab).cup < in_cup

  click_and_wait(tab, "Cancel")
  wait(500ms)
  expect figures(tab) is Tally { served: 0, poured: 3000, .. } and tab.value("Heat") == "182"
  expect advice(tab).starts_with("Hold the stick down")
}
