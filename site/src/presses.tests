// These tests hold a finger or a key down while the page changes under it.
import test_tabs { BoundingBox, BrowserTab, css, wait }
import ./rules/flavor { Flavor }
import ./visits {
  advice, figures, open_stall, open_stall_in, open_torn_cloud, press_and_wait, question,
}

with test_tabs

// The finger is among the threads, where "Go ahead" will be.
test "a finger that's lifted from the bowl leaves the question up, and a new tap answers it" {
  set_time_limit(4m)
  (width, height, x, y) = each((1280, 760, 782.0, 419.0), (390, 800, 297.0, 439.0))
  (key, heading, answer) =
    each(("w", "Wipe down?", "Go ahead"), ("v", "Watch the vendor?", "Cancel"))
  tab = open_stall_in(width, height)
  tab.finger_down(css("canvas"), x, y)
  wait(6s)
  press_and_wait(tab, [key])
  (cloud, box) = (figures(tab).cloud, tab.bounding_box("Go ahead"))
  expect box.x < x < box.x + box.width and box.y < y < box.y + box.height

  wait(2s)
  tab.finger_up()
  wait(500ms)
  expect question(tab).first() == heading and tab.is_focused("Cancel")
  expect figures(tab).cloud == cloud > 400

  tab.tap(answer)
  wait(500ms)
  expect question(tab).is_empty() and tab.is_visible("Watch the vendor")
  expect figures(tab).cloud == if answer == "Cancel" { cloud } else { 0 }
}

// The visitor has a cloud, so that all twelve controls work and some of them ask first.
fn open_with_cloud() -> BrowserTab {
  tab = open_stall()
  tab.focus(css("canvas"))
  tab.key_down("space")
  wait(3s)
  tab.key_up("space")
  expect tab.is_enabled("Serve")
  tab
}

// Working any control changes one of these within a second.
data Outcome { question: List<Text>, actions: List<Text>, served: Int, poured: Int, heat: Text }

fn outcome(tab: BrowserTab) -> Outcome {
  wait(1s)
  Outcome {
    question: question(tab),
    actions: tab.texts(css(".actions")),
    served: figures(tab).served,
    poured: figures(tab).poured,
    heat: tab.value("Heat"),
  }
}

// Puts a finger where the middle of a box is, on whatever is there now.
fn touch_at(tab: BrowserTab, box: BoundingBox) {
  surface = css(if question(tab).is_empty() { "html" } else { "dialog" })
  corner = tab.bounding_box(surface)
  (x, y) = (box.x + box.width / 2.0, box.y + box.height / 2.0)
  tab.finger_down(surface, x - corner.x, y - corner.y)
}

// Tab scrolls the help down to its button.
test "lifting a finger works no control that came under it, as a dialog opened or closed" {
  set_time_limit(6m)
  (open, close) = (each("w", "? tab").words().list(), ["escape"].list())
  (there, back, selector) =
    each((open, close, "dialog button"), (close, open, ".dock :is(button, input)"))
  tab = open_with_cloud()
  if there == open { press_and_wait(tab, open) }
  boxes = tab.bounding_boxes(css(selector))
  press_and_wait(tab, back)
  expect not boxes.is_empty()
  for box in boxes {
    touch_at(tab, box)
    press_and_wait(tab, there)
    before = outcome(tab)
    expect tab.bounding_boxes(css(selector)).has(box)
    tab.finger_up()
    expect outcome(tab) == before
    press_and_wait(tab, back)
  }
}

// The key repeats, wherever the focus is.
fn keep_holding(tab: BrowserTab, key: Str, seconds: Int) {
  for _ in 0..seconds * 4 {
    wait(250ms)
    tab.key_repeat(key)
  }
}

fn twirl_with_space() -> BrowserTab {
  tab = open_stall_in(1280, 760)
  tab.focus(css("canvas"))
  tab.key_down("space")
  keep_holding(tab, "space", 4)
  tab
}

fn is_twirling(tab: BrowserTab) -> Bool { advice(tab).starts_with("That's it") }

test "a click on a color pours one scoop, and Space twirls on until it's let go" {
  set_time_limit(4m)
  tab = twirl_with_space()
  tab.click("Pour lemon")
  keep_holding(tab, "space", 3)
  was_twirling = is_twirling(tab)
  tab.key_up("space")
  wait(3s)
  expect figures(tab).poured == 6000 and was_twirling and advice(tab).starts_with("Hold the stick")

  for _ in 0..3 { tab.press("tab") }
  expect tab.is_focused("Pour mint")
  tab.press("space")
  wait(2s)
  expect figures(tab).poured == 9000
  tab.press("enter")
  wait(2s)
  expect figures(tab).poured == 12_000
}

test "letting go of Space doesn't close a cloud that a click has torn open" {
  set_time_limit(4m)
  tab = twirl_with_space()
  tab.click("Tear open")
  keep_holding(tab, "space", 3)
  tab.key_up("space")
  wait(2s)
  expect tab.is_visible("Close it")
}

test "letting go of Space doesn't answer a question that a click has brought up" {
  set_time_limit(4m)
  tab = twirl_with_space()
  tab.press("1")
  tab.click("Wipe down")
  keep_holding(tab, "space", 3)
  tab.key_up("space")
  wait(1s)
  expect question(tab).first() == "Wipe down?"

  cloud = figures(tab).cloud
  press_and_wait(tab, ["escape"])
  wait(1s)
  expect question(tab).is_empty() and figures(tab).cloud == cloud > 400
  expect advice(tab).starts_with("Hold the stick")
}

// The key goes down on the picture, and then the focus moves to a button, in a dialog or not.
fn expect_no_press(tab: BrowserTab, key: Str, opener: [Str], button: Str) {
  tab.focus(css("canvas"))
  tab.key_down(key)
  press_and_wait(tab, opener)
  tab.focus(button)
  before = outcome(tab)
  tab.key_repeat(key)
  tab.key_up(key)
  expect outcome(tab) == before
  press_and_wait(tab, ["escape"])
}

test "a held key works no button that it wasn't pressed on, as it repeats or is let go" {
  set_time_limit(6m)
  key = each("space", "enter")
  tab = open_with_cloud()
  in_dock = Flavor.all.map(flavor => "Pour {flavor.name}")
    + ["Tear open", "Serve", "Wipe down", "Watch the vendor", "Start afresh", "How to play"]
  expect tab.count(css(".dock button")) == in_dock.size
  for (opener, button) in [("w", "Cancel"), ("w", "Go ahead"), ("?", "Back to the stall")] {
    expect_no_press(tab, key, [opener], button)
  }

  for button in in_dock { expect_no_press(tab, key, [], button) }
}

test "a finger that goes down on a greyed-out button doesn't work it later" {
  set_time_limit(4m)
  tab = open_torn_cloud()
  press_and_wait(tab, ["b"])
  expect tab.is_disabled("Wipe down")
  touch_at(tab, tab.bounding_box("Wipe down"))
  before = outcome(tab)
  expect tab.is_enabled("Wipe down")
  tab.finger_up()
  expect outcome(tab) == before
}
