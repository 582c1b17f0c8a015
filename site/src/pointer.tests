// These tests work the stick with the mouse, the keys and fingers.
import test_tabs { BrowserTab, becomes_true, css, wait }
import ./visits { advice, figures, open_stall, open_torn_cloud, open_window, point_at }

with test_tabs

test "the keyboard can move the stick and twirl it" {
  set_time_limit(4m)
  tab = open_stall()
  tab.focus(css("canvas"))
  for _ in 0..30 { tab.press("up") }
  wait(1s)
  tab.key_down("space")
  wait(2s)
  expect figures(tab).cloud == 0

  for _ in 0..30 { tab.press("down") }
  wait(3s)
  expect figures(tab).cloud > 100
}

test "one finger goes on twirling while another taps a jar" {
  set_time_limit(4m)
  tab = open_stall()
  tab.finger_down(css("canvas"), 420.0, 260.0)
  tab.finger_down(css("canvas"), 40.0, 336.0, finger: 2)
  tab.finger_move(css("canvas"), 42.0, 336.0, finger: 2)
  tab.finger_up(finger: 2)
  wait(4s)
  expect figures(tab).poured == 6000 and figures(tab).cloud > 300
}

test "the stick goes on twirling while the heat is changed" {
  set_time_limit(4m)
  tab = open_stall()
  point_at(tab, 24.0, 0.0)
  tab.pointer_down()
  tab.type("Heat", "186")
  wait(4s)
  expect figures(tab).cloud > 300 and advice(tab).starts_with("That's it")
}

test "a tap that's over before the next frame still pinches the cloud" {
  set_time_limit(4m)
  tab = open_torn_cloud()
  before = figures(tab).cloud
  point_at(tab, -25.0, -22.0)
  tab.pointer_down()
  tab.pointer_up()
  wait(500ms)
  expect 0 < before - figures(tab).cloud <= 1000
}

test "Space goes on twirling while the mouse pours from a jar" {
  set_time_limit(4m)
  tab = open_stall()
  tab.focus(css("canvas"))
  tab.key_down("space")
  point_at(tab, -70.0, 19.0)
  tab.pointer_down()
  tab.pointer_up()
  point_at(tab, 24.0, 0.0)
  wait(4s)
  expect figures(tab).poured == 6000 and figures(tab).cloud > 300
}

// The inputs are Space, a finger in the bowl and a finger on a jar. This order presses or releases
// each of them from each of the eight ways that they can be held.
const every_change = [0, 1, 2, 2, 1, 2, 2, 0, 1, 2, 0, 0, 2, 0, 0, 1, 2, 0, 1, 1, 0, 1, 1, 2]

test "the stick twirls just while Space or a finger holds it, whatever else is pressed" {
  set_time_limit(4m)
  tab = open_stall()
  tab.focus(css("canvas"))
  var is_down = [false; 3]
  for input in every_change {
    is_down[input] = not is_down[input]
    match (input, is_down[input]) {
      (0, true) => tab.key_down("space")
      (0, false) => tab.key_up("space")
      (1, true) => tab.finger_down(css("canvas"), 420.0, 260.0)
      (_, true) => tab.finger_down(css("canvas"), 40.0, 336.0, finger: 2)
      (_, false) => tab.finger_up(finger: input)
    }

    wait(500ms)
    expect advice(tab).starts_with("Hold the stick") == (not is_down[0] and not is_down[1])
  }
}

// An upright phone shows no jars. One finger is twirling the stick beside the head.
fn twirl_on_a_phone() -> BrowserTab {
  tab = open_window(390, 800)
  tab.click("Start afresh")
  tab.finger_down(css("canvas"), 290.0, 410.0)
  wait(300ms)
  tab
}

fn tap_with_second_finger(tab: BrowserTab, target: Str) {
  tab.finger_down(target, 14.0, 14.0, finger: 2)
  tab.finger_up(finger: 2)
}

test "one finger goes on twirling while another taps a color's button" {
  set_time_limit(4m)
  tab = twirl_on_a_phone()
  tap_with_second_finger(tab, "Pour mint")
  wait(4s)
  expect figures(tab).poured == 6000 and figures(tab).cloud > 300
}

test "a second finger works each control that's needed while twirling, and a tap counts once" {
  set_time_limit(4m)
  tab = twirl_on_a_phone()
  for k, name in ["cherry", "lemon", "mint", "blueberry", "grape"] {
    expect becomes_true(20s, () => figures(tab).cup <= 9000)
    tap_with_second_finger(tab, "Pour {name}")
    wait(2s)
    expect figures(tab).poured == 6000 + k * 3000
  }

  tap_with_second_finger(tab, "Heat")
  expect tab.value("Heat") < "170"

  // A finger that slides off a button has changed its mind. A lone one's tap is a click as well.
  tab.finger_up()
  tab.click("Start afresh")
  wait(200ms)
  tab.click("Go ahead")
  tab.finger_down(css("canvas"), 290.0, 410.0)
  tab.finger_down("Pour lemon", 14.0, 14.0, finger: 2)
  tab.finger_move("Pour lemon", 14.0, -60.0, finger: 2)
  tab.finger_up(finger: 2)
  tab.finger_up()
  tab.tap("Pour mint")
  wait(4s)
  expect figures(tab).poured == 6000
}

test "the right button leaves the stick with the vendor, and the left one takes it" {
  set_time_limit(4m)
  tab = open_window(1280, 760)
  wait(300ms)
  tab.right_click(css("canvas"))
  wait(300ms)
  expect tab.is_visible("Take the stick")

  tab.point_at(css("canvas"), 830.0, 400.0)
  tab.pointer_down()
  tab.pointer_up()
  wait(300ms)
  expect tab.is_visible("Watch the vendor")
}
