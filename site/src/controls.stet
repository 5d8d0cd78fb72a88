// The controls below the picture.
import icons { Icon }
import ./assay { Purity, millimeters_per_column }
import ./freezing { safe_speed }
import ./lab { Pace }

// Each goes on a label, for the pointer, and on its field too, which is what gets the focus.
const motor_tip = "A slow ring cleans better, and a hurried one leaves stripes"
const band_tip = "A wide band carries more at first, and a narrow one gets cleaner in the end"
const autopilot_tip = "Sweeps each slab ten times, and saws it"

pub view Controls() {
  <div class="controls">
    <Sliders/>
    <PurityChoice/>
    <PaceChoice/>
    <Actions/>
  </div>
}

// The bench counts in cells, but a slider is in millimeters, since a screen reader is given its
// value.
view Sliders() {
  live speed = lab.motor_speed * millimeters_per_column
  live width = lab.band_width * millimeters_per_column
  live speed_text = "{@speed} mm/s"
  live width_text = "{@width} mm"

  <label class="control" data-tip={motor_tip}>
    <span>"Motor " <b class.danger={F32(lab.motor_speed) > safe_speed}>{@speed_text}</b></span>
    <input
      type="range"
      aria-label="Motor"
      aria-valuetext={@speed_text}
      data-tip={motor_tip}
      min="4"
      max="40"
      step={millimeters_per_column}
      value={@speed}
      on.input={lab.set_motor_speed(value / millimeters_per_column)}
    />
  </label>
  <label class="control" data-tip={band_tip}>
    <span>"Band " <b>{@width_text}</b></span>
    <input
      type="range"
      aria-label="Band"
      aria-valuetext={@width_text}
      data-tip={band_tip}
      min="16"
      max="40"
      step={millimeters_per_column}
      value={@width}
      on.input={lab.set_band_width(value / millimeters_per_column)}
    />
  </label>
}

view PurityChoice() {
  live chosen = lab.world.purity
  live is_cutting = lab.world.is_cutting()

  <div class="control">
    <span id="purity">"Purity to keep"</span>
    <div class="segmented" role="group" aria-labelledby="purity">
      for purity in Purity.all {
        <button
          disabled={@is_cutting}
          aria-pressed={purity == @chosen}
          on.click={lab.choose(purity)}
        >
          {purity.title}
        </button>
      }
    </div>
  </div>
}

view PaceChoice() {
  <div class="control">
    <span id="pace">"Time"</span>
    <div class="segmented" role="group" aria-labelledby="pace">
      for pace in Pace.all {
        <button aria-pressed={pace == lab.pace} on.click={lab.set_pace(pace)}>{pace.title}</button>
      }
    </div>
  </div>
}

view Actions() {
  live takes_rings = lab.world.takes_rings()
  live can_send = lab.world.can_send()
  live can_saw = lab.world.can_saw()

  <div class="row">
    <label data-tip={autopilot_tip}>
      <input
        type="checkbox"
        role="switch"
        data-tip={autopilot_tip}
        checked={lab.is_automatic}
        on.change={lab.set_automatic(checked)}
      />
      "Autopilot"
    </label>
    // A button that's really disabled loses the focus, and these would be after every press.
    <button aria-disabled={not @can_send} on.click={lab.send_ring()}>
      <Icon name={icons.flame}/>"Send a ring"
    </button>
    <button
      class="primary"
      aria-disabled={not @can_saw}
      on.click={lab.saw()}
      // While Enter is held down, a browser clicks again and again.
      on.keydown={if event.repeat and event.key == "Enter" { event.prevent_default() }}
    >
      <Icon name={icons.gem}/>"Saw it off"
    </button>
    <button class="ghost" aria-disabled={not @takes_rings} on.click={lab.discard_slab()}>
      "New slab"
    </button>
  </div>
}
