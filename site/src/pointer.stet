// What a mouse, a pen or a finger does on the picture.
import browser
import shading { Vec2, vec2 }
import ./grip { Hand }
import ./lab
import ./picture/layout

// A device that `can_scroll` takes a ring only near the slab, and then asks the browser not to
// scroll by it. One that `waits_for_browser` takes it only if the browser agrees. A pen can't wait,
// since not every pen sends the touch event by which the page asks.
table Device | can_scroll: Bool | waits_for_browser: Bool {
  mouse      | false            | false
  pen        | true             | false
  finger     | true             | true
}

// A press that the browser hasn't yet been asked about. `x` is its place along the rail.
data Landing { hand: Hand, x: F32 }

var landing: Landing? = none

pub fn press(event: PointerEvent) {
  (device, at) = (device_of(event), place_in_scene(event))
  if event.button != 0 or not device.can_take_ring(at) { return }
  if device.can_scroll { @landing = Landing { hand: :pointer(event.id), x: at.x } }
  if not device.waits_for_browser { lab.grab(:pointer(event.id), at.x) }
}

// A touch event follows the press at once, and is the only chance to stop a scroll. The browser
// refuses while the page is still gliding from the last swipe.
pub fn ask_not_to_scroll(touch: Event) {
  Landing { hand, x } = @landing.take() else return
  touch.prevent_default()
  if touch.default_prevented { lab.grab(hand, x) }
}

pub fn move(event: PointerEvent) { lab.pull(:pointer(event.id), place_in_scene(event).x) }

pub fn release(event: PointerEvent) {
  @landing = none
  lab.let_go(:pointer(event.id))
}

fn device_of(event: PointerEvent) -> Device {
  if event.touch { :finger } else if event.pen { :pen } else { :mouse }
}

// Even the mouse takes none on the chart or the shelf.
fn Device.can_take_ring(self, at: Vec2) -> Bool {
  if @can_scroll { layout.is_near_slab(at) } else { at.y < layout.bracket_y }
}

fn place_in_scene(event: PointerEvent) -> Vec2 {
  size = vec2(F32(max(event.width, 1.0)), F32(max(event.height, 1.0)))
  camera = layout.camera(size)
  camera.top_left + vec2(F32(event.x), F32(event.y)) / size * camera.size
}
