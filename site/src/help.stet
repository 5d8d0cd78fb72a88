// A dialog that explains zone refining and the bench.
import widgets/dialog { Dialog }

var is_open = false

pub fn open() { @is_open = true }

// Its children list the keys.
pub view Help(children: view()) {
  <button class="ghost small" on.click={open()}>"How it works"</button>
  if @is_open {
    <Dialog aria-label="Zone refining" on.close={@is_open = false}>
      <div class="stack">
        // The focus would otherwise start on Close, and scroll the beginning out of sight.
        <h2 tabindex="-1" autofocus>"Zone refining"</h2>
        <p>
          "Most impurities fit a liquid better than a crystal. So a molten band picks them up at its "
          "leading edge, keeps most of them as its trailing edge freezes, and leaves them at the far "
          "end. Boron prefers the solid, and creeps the other way."
        </p>
        <p>
          "Each speck stands for one atom in 10,000 of a 2 mm slice, so a raw slab is about 99.7% "
          "pure. The marked piece is the longest one that, taken as a whole, meets the purity you chose."
        </p>
        <p>
          "Press an impurity's name, and the bracket shows the longest piece that would meet that "
          "purity if it were the only one. The counts in the piece are those of whatever is bracketed. "
          "The saw still goes by all three, so Saw it off first puts them back on view, with the "
          "piece that it would cut. A second press saws."
        </p>
        <p>
          "In the chart, only the top of a bar can be read on the scale. Its colors are shares of the "
          "bar, so 50 gallium under 65 copper fills a little under half of a bar that reaches 115."
        </p>
        <p>
          "The segregation coefficient k is an impurity's concentration in the crystal that has just "
          "frozen, over that in the melt beside it. The smaller it is, the more a pass carries away, "
          "and hurrying pushes it toward 1. After one pass, the textbook gives "
          <span class="formula">"C/C₀ = 1 − (1 − k)·exp(−k·x/l),"</span>
          " where C₀ is the raw slab's concentration, x the distance "
          "from the left end and l the Band. Send one ring over a new slab, with the autopilot off, "
          "and the notebook finds the k that best fits its left half."
        </p>
        <p>
          "Bench time counts while any of the slab is molten. "
          "Can you keep 160 mm at 99.99% within 60 seconds of bench time?"
        </p>
        <p>
          "To guide a ring by the keyboard, Tab to the picture. The arrow keys choose a place, and "
          "Space takes a ring there. They then drag it at about the motor's speed, and Space lets go."
        </p>
        children()
        <button on.click={@is_open = false}>"Close"</button>
      </div>
    </Dialog>
  }
}
