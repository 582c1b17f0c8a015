// A browser gives the end of a press to whatever is there by then, such as the button of a question
// that has just come up. These listeners hear it first, and keep it from any control that the press
// didn't begin on.
import browser

// What each pointer that's down was pressed on.
var pressed = Map<Int, Element?>()

// The same for the last one to go down or up, which is the one that a click comes from.
var origin: Element? = none

pub fn guard() {
  document.on_pointerdown(event => note_press(event), capture: true)
  document.on_pointerup(event => note_lift(event), capture: true)
  document.on_pointercancel(event => _ = @pressed.swap_remove(event.pointer_id), capture: true)

  // A lifted finger sends both of these, and the first moves the focus. A key's click has no count.
  document.on_mousedown(event => drop_if_stray(event), capture: true)
  document.on_click(event => if event.detail > 0 { drop_if_stray(event) }, capture: true)
}

fn note_press(event: browser.PointerEvent) {
  @origin = event.target_element
  @pressed[event.pointer_id] = @origin
}

fn note_lift(event: browser.PointerEvent) {
  @origin = @pressed.swap_remove(event.pointer_id) else none
  drop_if_stray(event)
}

fn drop_if_stray(event: Event) {
  target = event.target_element else return
  if (target.closest("button") else target).contains(@origin) { return }
  event.prevent_default()
  event.stop_propagation()
}
