// The controls below the picture.
import ./assay { Purity }
import ./lab

pub view Controls() {
  <div class="controls">
    <PurityChoice/>
  </div>
}

view PurityChoice() {
  live chosen = lab.world.purity

  <div class="control">
    <span id="purity">"Purity to keep"</span>
    <div class="segmented" role="group" aria-labelledby="purity">
      for purity in Purity.all {
        <button aria-pressed={purity == @chosen} on.click={lab.choose(purity)}>
          {purity.title}
        </button>
      }
    </div>
  </div>
}
