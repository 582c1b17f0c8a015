// These tests check where the controls lie over the picture.
import shading { Vec2, vec2 }
import test_tabs { BrowserTab, css, wait }
import ./art/paint { camera_for }
import ./rules/jars { home_of }
import ./visits { advice, figures, open_window }

with test_tabs

// Where a place in the world is in the window, in pixels.
fn pixel_of(tab: BrowserTab, place: Vec2) -> Vec2 {
  canvas = tab.bounding_box(css("canvas"))
  size = vec2(F32(canvas.width), F32(canvas.height))
  camera = camera_for(size.x / size.y)
  (place - camera.top_left) / camera.size * size
}

fn tap_at(tab: BrowserTab, place: Vec2) {
  pixel = pixel_of(tab, place)
  tab.finger_down(css("canvas"), F64(pixel.x), F64(pixel.y))
  tab.finger_up()
}

test "on a phone held sideways, a finger reaches the grape jar and the front of the bowl" {
  set_time_limit(4m)
  tab = open_window(800, 370)
  wait(300ms)
  expect advice(tab).starts_with("The vendor")
  tap_at(tab, vec2(0, 30))
  wait(300ms)
  expect tab.is_visible("Watch the vendor")

  tab.click("Start afresh")
  tap_at(tab, home_of(:grape))
  wait(2s)
  expect figures(tab)[5] == 6000
}
