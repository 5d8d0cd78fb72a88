// The notebook's state: what the browser keeps, for all of its tabs.
import storage
import ../reading { Reading }
import ./notebook { Notebook }

live saved = storage.slot("notebook", Notebook())

// The oldest is first.
pub live entries = @saved.value.entries
pub live is_unreadable = @saved.is_unreadable

// The number of the slab that this tab last wrote about.
var slab_number: Int? = none

pub fn write(reading: Reading, is_automatic: Bool) {
  slab = if reading.is_first { none } else { @slab_number }
  @slab_number = @saved.change(book => book.write(reading, slab, is_automatic))
}
