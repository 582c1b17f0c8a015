// These tests hold a finger or a key down while the page changes under it.
import test_tabs { css, wait }
import ./visits { figures, open_stall_in, press_and_wait, question }

with test_tabs

// The finger is among the threads, where "Go ahead" will be.
test "a finger that's lifted from the bowl leaves the question up, and a new tap answers it" {
  set_time_limit(4m)
  (width, height, x, y) = each((1280, 760, 782.0, 419.0), (390, 800, 297.0, 439.0))
  (key, heading, answer) =
    each(("w", "Wipe down?", "Go ahead"), ("v", "Watch the vendor?", "Cancel"))
  tab = open_stall_in(width, height)
  tab.finger_down(css("canvas"), x, y)
  wait(6s)
  press_and_wait(tab, [key])
  box = tab.bounding_box("Go ahead")
  expect box.x < x < box.x + box.width and box.y < y < box.y + box.height

  wait(2s)
  tab.finger_up()
  wait(500ms)
  cloud = figures(tab)[3]
  expect question(tab).first() == heading and tab.is_focused("Cancel") and cloud > 400

  tab.tap(answer)
  wait(500ms)
  expect question(tab).is_empty() and tab.is_visible("Watch the vendor")
  expect figures(tab)[3] == if answer == "Cancel" { cloud } else { 0 }
}
