// The controls below the picture.
import icons { Icon }
import ./assay { Purity }
import ./lab

pub view Controls() {
  <div class="controls">
    <PurityChoice/>
    <Actions/>
  </div>
}

view PurityChoice() {
  live chosen = lab.world.purity
  live is_cutting = lab.world.is_cutting()

  <div class="control">
    <span id="purity">"Purity to keep"</span>
    <div class="segmented" role="group" aria-labelledby="purity">
      for purity in Purity.all {
        <button
          disabled={@is_cutting}
          aria-pressed={purity == @chosen}
          on.click={lab.choose(purity)}
        >
          {purity.title}
        </button>
      }
    </div>
  </div>
}

view Actions() {
  live takes_rings = lab.world.takes_rings()
  live can_send = @takes_rings and lab.world.rail.can_send()
  live can_saw = lab.world.can_saw()

  <div class="row">
    <button disabled={not @can_send} on.click={lab.send_ring()}>
      <Icon name={icons.flame}/>"Send a ring"
    </button>
    <button class="primary" disabled={not @can_saw} on.click={lab.saw()}>
      <Icon name={icons.gem}/>"Saw it off"
    </button>
    <button class="ghost" disabled={not @takes_rings} on.click={lab.discard_slab()}>
      "New slab"
    </button>
  </div>
}
