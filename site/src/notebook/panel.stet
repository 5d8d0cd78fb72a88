// The notebook's button, and the dialog that it opens. The bench runs on behind that.
import browser
import icons { Icon }
import widgets/dialog { Dialog }
import ../impurity { Kind }
import ./desk
import ./listing { Listing }
import ./plot { Plot }
import ./spreadsheet

fn download() {
  Files.download(File([spreadsheet.to_csv(desk.entries)], "notebook.csv"))
}

action ask_to_clear() {
  skip if running

  detail = "Every reading will be lost. Download them first if you want to keep them."
  if await dialog.confirm("Clear the notebook?", detail, accept: "Clear it", is_destructive: true) {
    desk.clear()
    Window.focus("close-notebook")
  }
}

pub view Panel() {
  var is_open = false

  <button class="small open-notebook" on.click={@is_open = true}>
    <Icon name={icons.notebook_pen}/>"Notebook"
  </button>
  if @is_open {
    <Dialog class="notebook" aria-label="Lab notebook" on.close={@is_open = false}>
      <div class="stack">
        <div class="row">
          <h2>"Lab notebook"</h2>
          if not desk.entries.is_empty() {
            <button class="ghost" on.click={download()}>
              <Icon name={icons.download}/>"Download"
            </button>
            <button class="ghost" on.click={ask_to_clear()}>"Clear"</button>
          }
          <button id="close-notebook" autofocus on.click={@is_open = false}>"Close"</button>
        </div>
        if desk.is_unsaved {
          <p class="alert warning">
            "This browser won't save the notebook. Download it to keep it."
          </p>
        }
        if desk.is_unreadable {
          <p class="alert warning">"The notebook that this browser kept can't be read."</p>
        }
        if desk.entries.is_empty() {
          <HowToStart/>
        } else {
          <ImpurityChoice/>
          <Plot entries={desk.picked.plotted(desk.entries)} kind={desk.impurity}/>
          <Listing/>
        }
      </div>
    </Dialog>
  }
}

view ImpurityChoice() {
  <div class="segmented" role="group" aria-label="Impurity to plot">
    for kind in Kind.all {
      <button aria-pressed={kind == desk.impurity} on.click={desk.show(kind)}>{kind.title}</button>
    }
  </div>
}

view HowToStart() {
  <div class="how-to stack">
    <p>
      "There are no readings yet. One is written each time the slab turns all solid after a melt."
    </p>
    <p>
      "To measure k, turn the autopilot off and press New slab. Then press Send a ring once, and let "
      "it sweep the whole slab without touching it, the Motor or the Band."
    </p>
  </div>
}
