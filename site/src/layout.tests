// These tests check where the controls lie over the picture.
import shading { Vec2, vec2 }
import test_tabs { BoundingBox, BrowserTab, css, role, wait }
import ./art/customers { waiting_place }
import ./art/paint { camera_for }
import ./rules/flavor { Flavor }
import ./rules/jars { home_of }
import ./rules/machine { bowl_radius, slant }
import ./rules/sugar { Tally }
import ./visits { advice, card, figures, open_window, serve_four, whole_card, wind_scoops }

with test_tabs

// The windows that are tried, by what's promised of them. In all of them the card is whole, and
// clear of the machine. In some, nothing at all covers the customer's face, or the bowl and jars.
table Windows    | clears_face: Bool | clears_bowl: Bool {
  sideways_phone | true              | true
  small          | true              | true
  ordinary       | true              | true
  squarish       | true              | false
  any_shape      | false             | false
}

// Where two sizes are a pixel apart, they lie on both sides of a limit in style.css.
fn Windows.sizes(self) -> List<(Int, Int)> {
  match self {
    :sideways_phone => [(800, 370), (667, 375), (640, 360), (740, 320), (844, 390), (956, 440)]
    :small => {
      upright = [320, 344, 360, 375, 389, 390, 414].flat_map(
        width => [0, 30, 60, 90, 120, 150].map(more => (width, width / 2 + 360 + more))
      )
      sideways = each_by_each([500, 540, 559, 560, 600], [320, 360])
      low = each_by_each([839, 840], [488, 660, 661])
      [(320, 568), (375, 553), (800, 488)] + upright + sideways + low
    }
    :ordinary => [(390, 800), (1280, 760), (1280, 800)]
    :squarish => [(560, 560), (560, 752), (800, 850), (900, 850), (1150, 1150), (1200, 1300)]
    :any_shape => each_by_each(
      [320, 344, 360, 389, 390, 499, 500, 559, 560, 768, 1150, 1151],
      [320, 480, 481, 1200],
    )
  }
}

fn each_by_each(widths: [Int], heights: [Int]) -> List<(Int, Int)> {
  widths.flat_map(width => heights.map(height => (width, height)))
}

fn is_inside(inner: BoundingBox, outer: BoundingBox) -> Bool {
  outer.x <= inner.x
    and inner.x + inner.width <= outer.x + outer.width
    and outer.y <= inner.y
    and inner.y + inner.height <= outer.y + outer.height
}

// The picture fills the window.
fn expect_in_window(tab: BrowserTab, boxes: [BoundingBox]) {
  window = tab.bounding_box(css("canvas"))
  for box in boxes { expect is_inside(box, window) }
}

// Where a place in the world is in the window, in pixels.
fn pixel_of(tab: BrowserTab, place: Vec2) -> Vec2 {
  canvas = tab.bounding_box(css("canvas"))
  size = vec2(F32(canvas.width), F32(canvas.height))
  camera = camera_for(size.x / size.y)
  (place - camera.top_left) / camera.size * size
}

fn tap_at(tab: BrowserTab, place: Vec2) {
  pixel = pixel_of(tab, place)
  tab.finger_down(css("canvas"), F64(pixel.x), F64(pixel.y))
  tab.finger_up()
}

test "on a phone held sideways, a finger reaches the grape jar and the front of the bowl" {
  set_time_limit(4m)
  tab = open_window(800, 370)
  wait(300ms)
  expect advice(tab).starts_with("The vendor")
  tap_at(tab, vec2(0, 30))
  wait(300ms)
  expect tab.is_visible("Watch the vendor")

  tab.click("Start afresh")
  wait(200ms)
  tab.click("Go ahead")
  tap_at(tab, home_of(:grape))
  wait(2s)
  expect figures(tab).poured == 6000
}

fn box_round(tab: BrowserTab, middle: Vec2, half_size: Vec2) -> BoundingBox {
  corner = pixel_of(tab, middle - half_size)
  size = pixel_of(tab, middle + half_size) - corner
  BoundingBox { x: F64(corner.x), y: F64(corner.y), width: F64(size.x), height: F64(size.y) }
}

// Whether a box overlaps the ellipse that fills another.
fn overlaps_ellipse(box: BoundingBox, frame: BoundingBox) -> Bool {
  (x, y) = (frame.x + frame.width / 2.0, frame.y + frame.height / 2.0)
  across = (x.clamp(box.x, box.x + box.width) - x) / frame.width
  down = (y.clamp(box.y, box.y + box.height) - y) / frame.height
  across * across + down * down < 0.25
}

// .controls is a clear box that only places what's in it.
fn expect_clear_view(tab: BrowserTab) {
  expect_off_the_machine(tab, "main > :is(h1, p), .controls *, .toast, .order")
}

fn expect_off_the_machine(tab: BrowserTab, selector: Str) {
  opening = box_round(tab, Vec2.zero(), vec2(1, slant) * bowl_radius)
  glasses = Flavor.all.map(flavor => box_round(tab, home_of(flavor), vec2(5.5, 8.5)))
  for box in tab.bounding_boxes(css(selector)) {
    expect not overlaps_ellipse(box, opening)
    expect not glasses.any(glass => glass.overlaps(box))
  }
}

// Five colors, the heat and six actions.
fn expect_room_for_fingers(tab: BrowserTab, least: F64) {
  controls = tab.bounding_boxes(css(".dock :is(button, input)"))
  expect controls.size == 12
  for box in controls { expect box.width >= least and box.height >= least }

  boxes = controls + tab.bounding_boxes(css(".sign, .figures, .advice, .order"))
  expect_in_window(tab, boxes)
  for k, box in boxes { expect not boxes[..k].any(other => other.overlaps(box)) }
}

fn try_controls(tab: BrowserTab, windows: Windows, least: F64) {
  for (width, height) in windows.sizes() {
    tab.resize(width, height)
    expect_clear_view(tab)
    expect_room_for_fingers(tab, least)
    for box in tab.bounding_boxes(css("button")) { expect min(box.width, box.height) >= 28.0 }
  }
}

test "on any phone held sideways, the controls fit a finger, and leave the bowl and jars clear" {
  set_time_limit(4m)
  tab = open_window(800, 370)
  wait(300ms)
  try_controls(tab, :sideways_phone, 44.0)

  tab.click("Pour mint")
  tab.click("Tear open")
  wait(2s)
  expect tab.is_visible("Close it")
  try_controls(tab, :sideways_phone, 44.0)

  // A second cloud is served while the first one's verdict still shows.
  tab.click("Serve")
  place = pixel_of(tab, vec2(30, 0))
  tab.finger_down(css("canvas"), F64(place.x), F64(place.y))
  wait(4s)
  tab.finger_up()
  first = figures(tab).served
  tab.press("s")
  wait(500ms)
  [verdict] = tab.texts(css(".toast")) else panic("just one verdict should show")
  second = figures(tab).served - first
  expect 0 < second < first - 500 and verdict.starts_with("{second / 1000}.{second / 100 % 10} g")
  try_controls(tab, :sideways_phone, 44.0)
}

test "on a desktop and an upright phone, the controls leave the bowl and jars clear" {
  set_time_limit(4m)
  tab = open_window(390, 800)
  wait(300ms)
  expect_clear_view(tab)
  tab.resize(1280, 800)
  expect_clear_view(tab)
}

fn expect_all_in_window(tab: BrowserTab, width: Int, height: Int) {
  tab.resize(width, height)
  expect tab.bounding_box(css("canvas"))
    == BoundingBox { x: 0.0, y: 0.0, width: F64(width), height: F64(height) }
  expect_in_window(tab, tab.bounding_boxes(css(".sign, .controls *, .order")))
}

test "on a small upright phone, no button or figure is off the edge" {
  set_time_limit(4m)
  tab = open_window(320, 568)
  wait(300ms)
  expect_all_in_window(tab, 320, 568)
}

test "in a window of any size from 320 pixels up, no button or figure is off the edge" {
  set_time_limit(6m)
  tab = open_window(320, 568)
  wait(15s)
  tab.press("t")
  wait(300ms)
  expect tab.is_visible("Close it") and figures(tab).poured >= 10_000

  for (width, height) in Windows.any_shape.sizes() { expect_all_in_window(tab, width, height) }
}

test "in a small window, nothing hides the bowl, and a press at its front takes the stick" {
  set_time_limit(4m)
  (width, height) = each((320, 568), (375, 553), (540, 320), (800, 488))
  tab = open_window(width, height)
  wait(300ms)
  expect advice(tab).starts_with("The vendor")
  expect_clear_view(tab)
  tap_at(tab, vec2(0, 30))
  wait(300ms)
  expect tab.is_visible("Watch the vendor")
}

test "the button for wiping down is whole, fits a finger, and works at a tap" {
  set_time_limit(4m)
  (width, height, least) =
    each((320, 568, 28.0), (540, 320, 28.0), (667, 375, 44.0), (800, 488, 28.0), (1280, 760, 28.0))
  tab = open_window(width, height)
  wait(300ms)
  expect_clear_view(tab)
  expect_room_for_fingers(tab, 28.0)
  button = tab.bounding_box(role(:button, "Wipe down"))
  expect is_inside(button, tab.bounding_box(css(".dock")))
  expect min(button.width, button.height) >= least

  tab.tap("Wipe down")
  wait(300ms)
  expect figures(tab) == Tally { bowl: 6000, poured: 6000 }
}

test "in any small window, the controls fit a finger and leave the bowl clear, whatever they say" {
  set_time_limit(6m)
  tab = open_window(320, 568)
  wait(15s)
  expect advice(tab).starts_with("The vendor") and figures(tab).poured >= 10_000
  try_controls(tab, :small, 28.0)

  tab.press("3")
  tab.press("t")
  wait(300ms)
  expect tab.is_visible("Close it")
  try_controls(tab, :small, 28.0)

  // A second cloud is served while the first one's verdict still shows.
  tab.resize(320, 568)
  tab.press("s")
  place = pixel_of(tab, vec2(30, 0))
  tab.finger_down(css("canvas"), F64(place.x), F64(place.y))
  wait(3500ms)
  expect advice(tab).starts_with("That's it") and tab.count(css(".toast")) == 1
  tab.press("s")
  wait(500ms)
  expect figures(tab).cloud < 400
  try_controls(tab, :small, 28.0)
}

// The card is whole, with no line under 12 pixels high, and covers nothing that matters.
fn expect_room_for_card(tab: BrowserTab) {
  expect_off_the_machine(tab, ".order")
  frame = tab.bounding_box(css(".order"))
  expect_in_window(tab, [frame])
  expect not tab.bounding_boxes(css(".sign, .dock, .figures, .advice, .toast"))
    .any(box => box.overlaps(frame))

  parts = tab.bounding_boxes(css(".order :is(.pair > *, .cut, .headline, li, .best, button)"))
  for k, part in parts {
    expect is_inside(part, frame) and part.height >= 12.0
    expect not parts[..k].any(other => other.overlaps(part))
  }

  if tab.is_visible("Next evening") {
    button = tab.bounding_box("Next evening")
    expect min(button.width, button.height) >= 28.0
  }
}

// The face is from the brows to the chin.
fn expect_clear_face(tab: BrowserTab) {
  face = box_round(tab, waiting_place + vec2(0, 1.5), vec2(6, 4.5))
  expect_in_window(tab, [face])
  expect not tab.bounding_boxes(css(".sign, .dock, .figures, .advice, .toast, .order"))
    .any(box => box.overlaps(face))
}

fn try_card_everywhere(tab: BrowserTab) {
  for windows in Windows.all {
    for (width, height) in windows.sizes() {
      tab.resize(width, height)
      expect_room_for_card(tab)
      if windows.clears_face { expect_clear_face(tab) }
      if windows.clears_bowl {
        expect_clear_view(tab)
        panel = tab.bounding_box(css(".figures"))
        expect not tab.bounding_boxes(css(".dock, .advice, .toast")).any(box => box.overlaps(panel))
      }
    }
  }
}

test "at each size, the longest order, a long verdict and closing time leave the stall clear" {
  set_time_limit(15m)
  tab = open_window(640, 488)
  tab.click("Start afresh")
  serve_four(tab)
  expect card(tab).customer == "Customer 5 of 5" and card(tab).till == "Till: 19"
  expect card(tab).headline == "Cherry inside lemon inside blueberry, 7 to 8 g."
  try_card_everywhere(tab)

  // Stubs that are poured the wrong way round miss all the points that a buyer can name.
  tab.resize(640, 488)
  tab.type("Heat", "158")
  wind_scoops(tab, ["4", "2", "1"])
  wait(10s)
  tab.press("s")
  wait(300ms)
  expect tab.has_text(css(".toast"), "dense. 1 coin. Missed: pattern, weight, airiness, time.")
  expect whole_card(tab)
    == ["Closing time! The till has 20 of 25.", "Best evening: 20", "Next evening"]
  try_card_everywhere(tab)
}
