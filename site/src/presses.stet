// A press that's held keeps to what it began on, however the page changes under it.
import browser
import ./game { Command }
import ./pointer

// A held key repeats its shortcut, except for W. One that was refused while the cloud was open
// would otherwise wipe it once it had closed.
pub fn is_held_wipe(event: KeyEvent, command: Command) -> Bool {
  event.repeat and command is :request(:wipe_down)
}

// Space only twirls while the picture has the focus, so this keeps a click from taking that away.
pub fn keep_space_twirling(event: PointerEvent) {
  if pointer.is_space_down { event.prevent_default() }
}

// What each pointer and each key went down on.
var pointers = Map<Int, Element?>()
var keys = Map<Text, Element?>()

// The same for the last pointer to go down or up, which is the one that a click comes from.
var origin: Element? = none

// A browser gives the end of a press to whatever is there by then, such as the button of a question
// that has just come up. These listeners hear it first, and keep it from any control that the press
// didn't begin on.
pub fn guard() {
  document.on_pointerdown(event => note_press(event), capture: true)
  document.on_pointerup(event => note_lift(event), capture: true)
  document.on_pointercancel(event => _ = @pointers.swap_remove(event.pointer_id), capture: true)

  // A lifted finger sends both of these, and the first moves the focus. A key's click has no count.
  document.on_mousedown(event => drop_if_stray(event), capture: true)
  document.on_click(event => if event.detail > 0 { drop_if_stray(event) }, capture: true)

  document.on_keydown(event => note_key(event), capture: true)
  document.on_keyup(event => disarm_if_stray(event), capture: true)
}

// A press on a greyed-out button is on nothing, even if that's working by the time that it ends.
fn note_press(event: browser.PointerEvent) {
  target = event.target_element
  @origin = if target?.closest(":disabled") is none { target } else { none }
  @pointers[event.pointer_id] = @origin
}

fn note_lift(event: browser.PointerEvent) {
  @origin = @pointers.swap_remove(event.pointer_id) else none
  drop_if_stray(event)
}

fn drop_if_stray(event: Event) {
  if not is_stray(event, @origin) { return }
  event.prevent_default()
  event.stop_propagation()
}

fn note_key(event: KeyboardEvent) {
  if event.repeat { disarm_if_stray(event) } else { @keys[event.key] = event.target_element }
}

// It's the browser that works a button by these two keys. The picture still needs to hear them.
fn disarm_if_stray(event: KeyboardEvent) {
  if event.key is " " | "Enter" and is_stray(event, @keys.get(event.key) else none) {
    event.prevent_default()
  }
}

fn is_stray(event: Event, pressed_on: Element?) -> Bool {
  target = event.target_element else return false
  not (target.closest("button") else target).contains(pressed_on)
}
