// The canvas: it passes the pointer and the keys to the world, steps it at a steady rate, and draws
// it.
import browser
import graphics
import shading { Vec2, vec2 }
import ./graphics_card
import ./grip { Hand }
import ./lab
import ./labels { Labels }
import ./picture/layout
import ./picture/picture { Picture }
import ./tempo { Metronome }

var screen: HTMLCanvasElement? = none

// A touch that has just landed near the slab, and where along the rail it is.
var landing: (Hand, F32)? = none

task play {
  run while graphics_card.is_present == true and @screen is some(canvas)

  var picture = Picture(lab.world)
  start = await Window.next_frame()
  var last_frame = start, metronome = Metronome()
  loop {
    now = await Window.next_frame()
    for _ in 0..metronome.steps_after(now - last_frame) { lab.tick() }
    last_frame = now

    graphics.resize_to_display(canvas)
    time = F32((now - start) / 1000.0)
    picture.draw(canvas, lab.world, lab.settings, lab.spotlight, lab.bracket, time)
  }
}

fn place_in_scene(event: PointerEvent) -> Vec2 {
  size = vec2(F32(max(event.width, 1.0)), F32(max(event.height, 1.0)))
  camera = layout.camera(size)
  camera.top_left + vec2(F32(event.x), F32(event.y)) / size * camera.size
}

// A press on the chart or the shelf does nothing. A finger or a pen may be meant to scroll, so it
// has to be near the slab.
fn press(event: PointerEvent) {
  at = place_in_scene(event)
  if event.button != 0 or at.y >= layout.bracket_y { return }
  if event.touch or event.pen {
    if not layout.is_near_slab(at) { return }
    @landing = (:pointer(event.id), at.x)
  }

  // A finger waits for `claim_touch`, which not every pen gets to.
  if not event.touch { lab.grab(:pointer(event.id), at.x) }
}

// A finger takes a ring only once the browser has agreed not to scroll by it. The browser refuses
// while the page is still gliding from the last swipe.
fn claim_touch(touch: Event) {
  (hand, x) = @landing.take() else return
  touch.prevent_default()
  if touch.default_prevented { lab.grab(hand, x) }
}

fn release(event: PointerEvent) {
  @landing = none
  lab.let_go(:pointer(event.id))
}

fn mount(canvas: HTMLCanvasElement) {
  @screen = canvas
  canvas.on_touchstart(touch => claim_touch(touch))
}

pub view Stage() {
  <div class="stage">
    <canvas
      role="application"
      tabindex="0"
      aria-label="A slab of crystal, speckled with impurities, and the ring heaters that melt it. Press on it and drag to guide a ring, or use the arrow keys and Space."
      on.mount={mount(element)}
      on.pointerdown={press(event)}
      on.pointermove={lab.pull(:pointer(event.id), place_in_scene(event).x)}
      on.pointerup={release(event)}
      on.pointercancel={release(event)}
      on.keydown.left.prevent={lab.steer(-1)}
      on.keydown.right.prevent={lab.steer(1)}
      on.keydown.space.prevent={if not event.repeat { lab.toggle_grip() }}
      on.blur={lab.let_go(:keyboard)}
    ></canvas>
    if graphics_card.is_present == true { <div class="overlay"><Labels/></div> }
    if graphics_card.is_present == false {
      <p class="alert warning">"This page needs a browser that has WebGPU."</p>
    }
  </div>
}
