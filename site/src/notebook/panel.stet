// The notebook's button, and the dialog that it opens. The bench runs on behind that.
import icons { Icon }
import widgets/dialog { Dialog }
import ../impurity { Kind }
import ./desk
import ./listing { Listing }
import ./plot { Plot }

pub view Panel() {
  var is_open = false

  <button class="small open-notebook" on.click={@is_open = true}>
    <Icon name={icons.notebook_pen}/>"Notebook"
  </button>
  if @is_open {
    <Dialog class="notebook" aria-label="Lab notebook" on.close={@is_open = false}>
      <div class="stack">
        <div class="row">
          <h2>"Lab notebook"</h2>
          <button class="end" autofocus on.click={@is_open = false}>"Close"</button>
        </div>
        if desk.is_unreadable {
          <p class="alert warning">"The notebook that this browser kept can't be read."</p>
        }
        if desk.entries.is_empty() {
          <HowToStart/>
        } else {
          <ImpurityChoice/>
          <Plot entries={desk.picked.plotted(desk.entries)} kind={desk.impurity}/>
          <Listing/>
        }
      </div>
    </Dialog>
  }
}

view ImpurityChoice() {
  <div class="segmented" role="group" aria-label="Impurity to plot">
    for kind in Kind.all {
      <button aria-pressed={kind == desk.impurity} on.click={desk.show(kind)}>{kind.title}</button>
    }
  </div>
}

view HowToStart() {
  <div class="how-to stack">
    <p>
      "There are no readings yet. One is written each time the slab turns all solid after a melt."
    </p>
    <p>
      "To measure k, turn the autopilot off and press New slab. Then press Send a ring once, and let "
      "it sweep the whole slab without touching it, the Motor or the Band."
    </p>
  </div>
}
