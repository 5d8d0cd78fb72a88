// The notebook's state: what the browser keeps for all of its tabs, and what this one plots.
import storage
import ../impurity { Kind }
import ../reading { Reading }
import ./notebook { Notebook }
import ./picks { Picks }

// The usual notice of a failed save would cover the bench's buttons after every melt.
live saved = storage.slot("notebook", Notebook(), shows_notice: false)

// The oldest is first.
pub live entries = @saved.value.entries
pub live is_unreadable = @saved.is_unreadable
pub live is_unsaved = @saved.has_failed

pub var impurity = Kind.copper
pub var picked = Picks()

// The number of the slab that this tab last wrote about.
var slab_number: Int? = none

pub fn write(reading: Reading, is_automatic: Bool) {
  slab = if reading.is_first { none } else { @slab_number }
  @slab_number = @saved.change(book => book.write(reading, slab, is_automatic))
}

pub fn show(kind: Kind) { @impurity = kind }
pub fn toggle_pick(id: Int) { @picked.toggle(id, @entries) }
pub fn clear() { @saved.change(book => book.clear()) }
