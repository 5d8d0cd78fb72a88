// The canvas. In each frame it moves the world on, and draws it.
import browser
import graphics
import ./graphics_card
import ./lab
import ./labels { Labels }
import ./picture/picture { Picture }
import ./pointer
import ./tempo { Metronome }

var screen: HTMLCanvasElement? = none

task play {
  run while graphics_card.is_present == true and @screen is some(canvas)

  var picture = Picture(lab.world)
  start = await Window.next_frame()
  var last_frame = start, metronome = Metronome()
  loop {
    now = await Window.next_frame()
    for _ in 0..metronome.steps_after(now - last_frame) { lab.tick() }
    last_frame = now

    graphics.resize_to_display(canvas)
    time = F32((now - start) / 1000.0)
    picture.draw(canvas, lab.world, lab.settings, lab.spotlight, lab.bracket, time)
  }
}

fn mount(canvas: HTMLCanvasElement) {
  @screen = canvas
  canvas.on_touchstart(touch => pointer.ask_not_to_scroll(touch))
}

pub view Stage() {
  <div class="stage">
    <canvas
      role="application"
      tabindex="0"
      aria-label="A slab of crystal, speckled with impurities, and the ring heaters that melt it. Press on it and drag to guide a ring, or use the arrow keys and Space."
      on.mount={mount(element)}
      on.pointerdown={pointer.press(event)}
      on.pointermove={pointer.move(event)}
      on.pointerup={pointer.release(event)}
      on.pointercancel={pointer.release(event)}
      on.keydown.left.prevent={lab.steer(-1)}
      on.keydown.right.prevent={lab.steer(1)}
      on.keydown.space.prevent={if not event.repeat { lab.toggle_grip() }}
      on.blur={lab.let_go(:keyboard)}
    ></canvas>
    if graphics_card.is_present == true { <div class="overlay"><Labels/></div> }
    if graphics_card.is_present == false {
      <p class="alert warning">"This page needs a browser that has WebGPU."</p>
    }
  </div>
}
