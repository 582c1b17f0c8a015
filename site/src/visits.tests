// Helpers for the tests that open the page.
import test_tabs { BrowserTab, becomes_true, css, open_blank_tab, wait }

// At this size a centimeter is 4 pixels, and the head is at (320, 260).
pub fn open_page() -> BrowserTab { open_window(640, 488) }

pub fn open_window(width: Int, height: Int) -> BrowserTab {
  tab = open_blank_tab()
  tab.add_gpu()
  tab.add_touch_screen()
  tab.resize(width, height)
  tab.set_frame_rate(10)
  tab.visit("/")
  tab.set_gpu_drawing(false)
  tab
}

// The visitor has a bare stick, a clean bowl, and a scoop of cherry in the cup.
pub fn open_stall() -> BrowserTab { open_stall_in(640, 488) }

pub fn open_stall_in(width: Int, height: Int) -> BrowserTab {
  tab = open_window(width, height)
  click_and_wait(tab, "Start afresh")
  tab
}

// The visitor has torn the vendor's first cloud open, and its middle is at (-25, -22).
pub fn open_torn_cloud() -> BrowserTab {
  tab = open_page()
  wait(300ms)
  tab.click("Tear open")
  wait(2s)
  tab
}

pub fn press_and_wait(tab: BrowserTab, keys: [Str]) {
  for key in keys {
    tab.press(key)
    wait(200ms)
  }
}

pub fn click_and_wait(tab: BrowserTab, target: Str) {
  tab.click(target)
  wait(200ms)
}

pub fn point_at(tab: BrowserTab, x: F64, y: F64) {
  tab.point_at(css("canvas"), 320.0 + x * 4.0, 260.0 + y * 4.0)
}

// The figures for each place in milligrams, and last of all what was poured.
pub fn figures(tab: BrowserTab) -> List<Int> {
  tab.texts(css(".books dd"))
    .map(text => text.replace(".", "").replace(" g", "").to_int() else panic("not a weight"))
}

pub fn advice(tab: BrowserTab) -> Text { tab.texts(css(".advice")).join("") }

// The heading and the words of the question that's up, if one is.
pub fn question(tab: BrowserTab) -> List<Text> { tab.texts(css("dialog :is(h2, p)")) }

// What the card says, from top to bottom.
pub fn card(tab: BrowserTab) -> List<Text> {
  tab.texts(css(".order :is(.pair > *, .headline, li, .best, button)"))
}

pub fn wait_for_order(tab: BrowserTab) {
  expect becomes_true(3s, () => tab.is_visible(css(".points")))
}

// Pours the scoops that these keys stand for, and twirls with a still hand until they're all spun,
// or the cloud weighs `up_to` milligrams.
pub fn wind_scoops(tab: BrowserTab, keys: [Str], apart: Duration = 2s, up_to: Int = 99_000) {
  tab.focus(css("canvas"))
  tab.key_down("space")
  for key in keys {
    tab.press(key)
    wait(apart)
  }

  wait(1s)
  expect becomes_true(40s, () => figures(tab)[0] == 0 or figures(tab)[3] >= up_to)
  if figures(tab)[3] < up_to { wait(2s) }
  tab.key_up("space")
  wait(1s)
}

// After starting afresh, this sells the first four clouds, and leaves the fifth order showing.
pub fn serve_four(tab: BrowserTab) {
  scoops: List<List<Str>> = [[], ["2", "3"], ["4", "5"], ["3", "3"]]
  for k, keys in scoops {
    wait_for_order(tab)
    wind_scoops(tab, keys, apart: if k == 2 { 0s } else { 2s })
    tab.press("s")
    wait(200ms)
  }

  wait_for_order(tab)
}
