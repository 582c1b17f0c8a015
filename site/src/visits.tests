// Helpers for the tests that open the page.
import test_tabs { BrowserTab, TestColor, becomes_true, css, open_blank_tab, wait }
import ./rules/sugar { Tally }

// At this size a centimeter is 4 pixels, and the head is at (320, 260).
pub fn open_page() -> BrowserTab { open_window(640, 488) }

pub fn open_window(width: Int, height: Int) -> BrowserTab {
  tab = open_blank_tab()
  tab.add_gpu()
  tab.add_touch_screen()
  tab.resize(width, height)
  tab.set_frame_rate(10)
  tab.visit("/")
  tab.set_gpu_drawing(false)
  tab
}

// The visitor has a bare stick, a clean bowl, and a scoop of cherry in the cup.
pub fn open_stall() -> BrowserTab { open_stall_in(640, 488) }

pub fn open_stall_in(width: Int, height: Int) -> BrowserTab {
  tab = open_window(width, height)
  click_and_wait(tab, "Start afresh")
  tab
}

// The visitor has torn the vendor's first cloud open, and its middle is at (-25, -22).
pub fn open_torn_cloud() -> BrowserTab {
  tab = open_page()
  wait(300ms)
  tab.click("Tear open")
  wait(2s)
  tab
}

pub fn press_and_wait(tab: BrowserTab, keys: [Str]) {
  for key in keys {
    tab.press(key)
    wait(200ms)
  }
}

pub fn click_and_wait(tab: BrowserTab, target: Str) {
  tab.click(target)
  wait(200ms)
}

// Where a place in the world is in the window of `open_page`. x and y are in centimeters.
fn pixel_at(x: F64, y: F64) -> (F64, F64) { (320.0 + x * 4.0, 260.0 + y * 4.0) }

pub fn point_at(tab: BrowserTab, x: F64, y: F64) {
  (across, down) = pixel_at(x, y)
  tab.point_at(css("canvas"), across, down)
}

pub fn color_at(tab: BrowserTab, x: F64, y: F64) -> TestColor {
  (across, down) = pixel_at(x, y)
  tab.color_at(css("canvas"), across, down)
}

// The figures that the page shows, in milligrams.
pub fn figures(tab: BrowserTab) -> Tally {
  (labels, weights) = (tab.texts(css(".figures dt")), tab.texts(css(".figures dd")))
  expect labels == ["Cup", "Air", "Bowl", "Cloud", "Served", "Poured"]
  [cup, air, bowl, cloud, served, poured] = weights.map(milligrams_in) else {
    panic("a figure is missing")
  }

  Tally { cup, air, bowl, cloud, served, poured }
}

fn milligrams_in(figure: Text) -> Int {
  figure.replace(".", "").replace(" g", "").to_int() else panic("{figure} isn't a weight")
}

fn text_of(tab: BrowserTab, selector: Str) -> Text { tab.texts(css(selector)).join("") }

pub fn advice(tab: BrowserTab) -> Text { text_of(tab, ".advice") }

pub fn verdict(tab: BrowserTab) -> Text { text_of(tab, ".toast").replace(" ×", "") }

// The heading and the words of the question that's up, if one is.
pub fn question(tab: BrowserTab) -> List<Text> { tab.texts(css("dialog :is(h2, p)")) }

// What each part of the card says. A part that doesn't show is empty.
pub data CardParts {
  customer: Text,
  till: Text,
  headline: Text,
  points: List<Text>,
  clock: Text,
  earnings: Text,
}

pub fn card(tab: BrowserTab) -> CardParts {
  CardParts {
    customer: text_of(tab, ".order .customer"),
    till: text_of(tab, ".order .till"),
    headline: text_of(tab, ".order .headline"),
    points: tab.texts(css(".order li")),
    clock: text_of(tab, ".order [role=timer]"),
    earnings: text_of(tab, ".order .outlook strong"),
  }
}

// All that the card says, from top to bottom.
pub fn whole_card(tab: BrowserTab) -> List<Text> {
  tab.texts(css(".order :is(.pair > *, .headline, li, .best, button)"))
}

pub fn seconds_left(tab: BrowserTab) -> Int {
  card(tab).clock.replace(" s left", "").to_int() else panic("the card has no clock")
}

pub fn wait_for_order(tab: BrowserTab) {
  expect becomes_true(3s, () => tab.is_visible(css(".points")))
}

// Pours the scoops that these keys stand for, and twirls with a still hand until they're all spun,
// or the cloud weighs `up_to` milligrams.
pub fn wind_scoops(tab: BrowserTab, keys: [Str], apart: Duration = 2s, up_to: Int = 99_000) {
  tab.focus(css("canvas"))
  tab.key_down("space")
  for key in keys {
    tab.press(key)
    wait(apart)
  }

  wait(1s)
  expect becomes_true(40s, () => figures(tab).cup == 0 or figures(tab).cloud >= up_to)
  if figures(tab).cloud < up_to { wait(2s) }
  tab.key_up("space")
  wait(1s)
}

// After starting afresh, this sells the first four clouds, and leaves the fifth order showing.
pub fn serve_four(tab: BrowserTab) {
  scoops: List<List<Str>> = [[], ["2", "3"], ["4", "5"], ["3", "3"]]
  for k, keys in scoops {
    wait_for_order(tab)
    wind_scoops(tab, keys, apart: if k == 2 { 0s } else { 2s })
    tab.press("s")
    wait(200ms)
  }

  wait_for_order(tab)
}
