// The notebook's state: what the browser keeps for all of its tabs, and what this one plots.
import json
import storage
import ../impurity { Kind }
import ../reading { Reading }
import ./notebook { Notebook }
import ./picks { Picks }

const storage_key = "notebook"

// The usual notice of a failed save would cover the bench's buttons after every melt.
live saved = storage.slot(storage_key, Notebook(), shows_notice: false)

// `book` is the notebook as this tab would save it, and `base` is the saved one that it builds on.
data Draft { base: Notebook, book: Notebook }

// There's one from a save that fails until the next that works. The slot takes nothing from other
// tabs in that time, so their changes are merged into this.
var draft: Draft? = none

// Nothing reads this, but declaring it is what starts the watch. Without it, a tab that has a draft
// wouldn't list another's readings until it wrote one of its own.
live other_tabs = storage.watch(storage_key, on.outside_change: catch_up())

// The oldest is first.
pub live entries = if @draft is some(draft) { draft.book.entries } else { @saved.value.entries }
pub live is_unreadable = @saved.is_unreadable
pub live is_unsaved = @draft is not none

pub var impurity = Kind.copper
pub var picked = Picks()

// The number of the slab that this tab last wrote about.
var slab_number: Int? = none

pub fn write(reading: Reading, is_automatic: Bool) {
  slab = if reading.is_first { none } else { @slab_number }
  @slab_number = change(book => book.write(reading, slab, is_automatic))
}

pub fn show(kind: Kind) { @impurity = kind }
pub fn toggle_pick(id: Int) { @picked.toggle(id, @entries) }
pub fn clear() { change(book => book.clear()) }

// The slot's own `change` won't do, since once a save has failed it refuses to write over another
// tab's, even if that has been merged in.
fn change<R: Owned>(make_change: fn(edit Notebook) -> R) -> R {
  var book = newest()
  answer = make_change(edit book)
  @saved.set(book)
  @draft = if @saved.has_failed { Draft { base: stored(), book } } else { none }
  answer
}

// All that any tab has saved, even if this one hasn't heard of it yet, and all that this one
// couldn't.
fn newest() -> Notebook {
  catch_up()
  if @draft is some(draft) { return draft.book }
  @saved.read_again()
  @saved.value
}

// Brings what other tabs have saved into the draft.
fn catch_up() {
  behind = @draft else return
  base = stored()
  var book = base
  renumbering = book.merge(behind.base, behind.book)
  @picked.follow(renumbering)
  @draft = Draft { base, book }
}

// As in the slot, a new notebook stands in for one that's missing or can't be read.
fn stored() -> Notebook {
  text = Storage.get(:local, storage_key) else return Notebook()
  json.try_decode<Notebook>(text) else Notebook()
}
