// Helpers for the tests that open the page.
import test_tabs { BrowserTab, css, open_blank_tab, wait }

// At this size a centimeter is 4 pixels, and the head is at (320, 260).
pub fn open_page() -> BrowserTab { open_window(640, 488) }

pub fn open_window(width: Int, height: Int) -> BrowserTab {
  tab = open_blank_tab()
  tab.add_gpu()
  tab.add_touch_screen()
  tab.resize(width, height)
  tab.set_frame_rate(10)
  tab.visit("/")
  tab.set_gpu_drawing(false)
  tab
}

// The visitor has a bare stick, a clean bowl, and a scoop of cherry in the cup.
pub fn open_stall() -> BrowserTab {
  tab = open_page()
  tab.click("Start afresh")
  wait(200ms)
  tab
}

// The visitor has torn the vendor's first cloud open, and its middle is at (-25, -22).
pub fn open_torn_cloud() -> BrowserTab {
  tab = open_page()
  wait(300ms)
  tab.click("Tear open")
  wait(2s)
  tab
}

pub fn point_at(tab: BrowserTab, x: F64, y: F64) {
  tab.point_at(css("canvas"), 320.0 + x * 4.0, 260.0 + y * 4.0)
}

// The figures for each place in milligrams, and last of all what was poured.
pub fn figures(tab: BrowserTab) -> List<Int> {
  tab.texts(css(".books dd"))
    .map(text => text.replace(".", "").replace(" g", "").to_int() else panic("not a weight"))
}

pub fn advice(tab: BrowserTab) -> Text { tab.texts(css(".advice")).join("") }

// The heading and the words of the question that's up, if one is.
pub fn question(tab: BrowserTab) -> List<Text> { tab.texts(css("dialog :is(h2, p)")) }
