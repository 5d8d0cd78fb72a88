// The controls below the picture.
import icons { Icon }
import ./assay { Purity }
import ./freezing { safe_speed }
import ./lab { Pace }

// Each goes on a label, for the pointer, and on its field too, which is what gets the focus.
const motor_tip = "A slow ring cleans better, and a hurried one leaves stripes"
const band_tip = "A wide band carries more at first, and a narrow one gets cleaner in the end"
const autopilot_tip = "Sweeps each slab ten times, and saws it"

pub view Controls() {
  <div class="controls">
    <Sliders/>
    <PurityChoice/>
    <PaceChoice/>
    <Actions/>
  </div>
}

view Sliders() {
  <Slider
    name="Motor"
    tip={motor_tip}
    unit="mm/s"
    least={4}
    amount={lab.settings.motor}
    is_dangerous={lab.settings.speed_in_cells() > safe_speed}
    on.slide={lab.set_motor(value)}
  />
  <Slider
    name="Band"
    tip={band_tip}
    unit="mm"
    least={16}
    amount={lab.settings.band}
    on.slide={lab.set_band(value)}
  />
}

view Slider(
  name: Str,
  tip: Str,
  unit: Str,
  least: Int,
  amount: Int,
  is_dangerous: Bool = false,
  on.slide: Int,
) {
  live figure = "{amount} {unit}"

  <label class="control" data-tip={tip}>
    <span>"{name} " <b class.danger={is_dangerous}>{@figure}</b></span>
    <input
      type="range"
      aria-label={name}
      aria-valuetext={@figure}
      data-tip={tip}
      min={least}
      max="40"
      step="2"
      value={amount}
      on.input={on.slide(value)}
    />
  </label>
}

view PurityChoice() {
  live chosen = lab.world.purity
  live is_cutting = lab.world.is_cutting()

  <div class="control">
    <span id="purity">"Purity to keep"</span>
    <div class="segmented" role="group" aria-labelledby="purity">
      for purity in Purity.all {
        <button
          disabled={@is_cutting}
          aria-pressed={purity == @chosen}
          on.click={lab.choose(purity)}
        >
          {purity.title}
        </button>
      }
    </div>
  </div>
}

view PaceChoice() {
  <div class="control">
    <span id="pace">"Time"</span>
    <div class="segmented" role="group" aria-labelledby="pace">
      for pace in Pace.all {
        <button aria-pressed={pace == lab.pace} on.click={lab.set_pace(pace)}>{pace.title}</button>
      }
    </div>
  </div>
}

view Actions() {
  live takes_rings = lab.world.takes_rings()
  live can_send = lab.world.can_send()
  live can_saw = lab.world.can_saw()

  <div class="row">
    <label data-tip={autopilot_tip}>
      <input
        type="checkbox"
        role="switch"
        data-tip={autopilot_tip}
        checked={lab.is_automatic}
        on.change={lab.set_automatic(checked)}
      />
      "Autopilot"
    </label>
    // A button that's really disabled loses the focus, and these would be after every press.
    <button aria-disabled={not @can_send} on.click={lab.send_ring()}>
      <Icon name={icons.flame}/>"Send a ring"
    </button>
    <button
      class="primary"
      aria-disabled={not @can_saw}
      on.click={lab.saw()}
      // While Enter is held down, a browser clicks again and again.
      on.keydown={if event.repeat and event.key == "Enter" { event.prevent_default() }}
    >
      <Icon name={icons.gem}/>"Saw it off"
    </button>
    <button class="ghost" aria-disabled={not @takes_rings} on.click={lab.discard_slab()}>
      "New slab"
    </button>
  </div>
}
