// The visitor's hand, which follows the pointer or the arrow keys.
import shading { Vec2, vec2 }
import ./art/paint { camera_for }
import ./commands { give }
import ./rules/jars
import ./world { Hand, resting_place }

var place: Vec2? = none
pub var is_space_down = false

// The keys moved it last, so no cursor shows where it is.
pub var is_on_keys = false

// The pointer that's holding the stick. Another finger may pour from a jar meanwhile.
var holder: Int? = none

pub live hand = @place.map(at => Hand { at, is_pressed: @is_space_down or @holder is not none })

// The game is told where the hand is once a frame, which alone would miss a quick press.
fn report_grip() {
  if @hand is some(now) { give(:move_hand(now)) }
}

fn is_bystander(event: PointerEvent) -> Bool { @holder is some(id) and id != event.id }

fn place_of(event: PointerEvent) -> Vec2 {
  window_size = vec2(F32(max(event.width, 1.0)), F32(max(event.height, 1.0)))
  camera = camera_for(window_size.x / window_size.y)
  camera.top_left + vec2(F32(event.x), F32(event.y)) / window_size * camera.size
}

// A press on a jar pours it, and one anywhere else takes hold of the stick.
pub fn press(event: PointerEvent) {
  if event.button != 0 { return }
  at = place_of(event)
  if jars.standing_at(at) is some(flavor) { return give(:act(:pour(flavor))) }
  if is_bystander(event) { return }
  give(:take_stick)
  (@place, @is_on_keys, @holder) = (at, false, event.id)
  report_grip()
}

pub fn move(event: PointerEvent) {
  if not is_bystander(event) { (@place, @is_on_keys) = (place_of(event), false) }
}

pub fn lift(event: PointerEvent) {
  if is_bystander(event) { return }
  @holder = none
  report_grip()
}

pub fn release_key() {
  @is_space_down = false
  report_grip()
}

// In centimeters for each press of an arrow. A key that repeats makes for a gentle hand.
const nudge: F32 = 1.6

pub fn hear_key(event: KeyEvent) {
  way = match event.key {
    "ArrowLeft" => vec2(-1, 0)
    "ArrowRight" => vec2(1, 0)
    "ArrowUp" => vec2(0, -1)
    "ArrowDown" => vec2(0, 1)
    " " => Vec2.zero()
    else => return
  }

  event.prevent_default()
  give(:take_stick)
  @place = ((@place else resting_place) + way * nudge).max(vec2(-62, -55)).min(vec2(62, 45))
  @is_on_keys = true
  if event.key == " " { @is_space_down = true }
  report_grip()
}
