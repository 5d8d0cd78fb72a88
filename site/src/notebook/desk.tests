// Saving the notebook, in tabs that share a browser whose storage may fill up.
import random
import test_tabs { css, open_tab }
import ../testing/readings { read_notebook }
import ../testing/viewer { Viewer, wait_for_a_ring }
import ./samples { first_pass }

with test_tabs

// The next reading will be of another slab.
fn Viewer.use_up_a_slab(self, motor: Int, band: Int = 24) {
  @sweep(motor, band)
  @take_a_new_slab()
}

fn Viewer.is_warning(self) -> Bool {
  @tab.click("Notebook")
  is_shown = @tab.count(css(".notebook .alert")) > 0
  @tab.click("Close")
  is_shown
}

fn Viewer.slabs_and_motors(self) -> List<Text> {
  read_notebook(@tab).map(row => "{row.slab}: {row.motor}")
}

fn Viewer.clear(self) {
  for label in ["Notebook", "Clear", "Clear it", "Close"] { @tab.click(label) }
}

fn Viewer.slabs_and_passes(self) -> List<Text> {
  read_notebook(@tab).map(row => "{row.slab}: {row.passes}")
}

test "a notebook that can't be read is owned up to" {
  tab = open_tab("/")
  tab.store(:local, "notebook", "[1, 2")
  tab.click("Notebook")
  expect tab.texts(css(".notebook .alert"))
    == ["The notebook that this browser kept can't be read."]
}

test "the next reading replaces a notebook that can't be read, and the numbers start again" {
  set_time_limit(10m)
  viewer = Viewer.at_a_new_slab()
  for _ in 0..2 { viewer.use_up_a_slab(12) }
  expect viewer.slabs_and_passes() == ["Slab 2: 1.0", "Slab 1: 1.0"]
  viewer.tab.store(:local, "notebook", "[1, 2")
  viewer.tab.reload()
  expect read_notebook(viewer.tab) == [] and viewer.is_warning()

  for label in ["Autopilot", "4×"] { viewer.tab.click(label) }
  viewer.take_a_new_slab()
  viewer.sweep()
  expect viewer.slabs_and_passes() == ["Slab 1: 1.0"] and not viewer.is_warning()
  expect viewer.tab.stored(:local, "notebook.unread") == "[1, 2"
}

test "a reading is added to the newest saved notebook, even if this tab hasn't heard of that" {
  set_time_limit(5m)
  viewer = Viewer.at_a_new_slab()
  var book = Notebook()
  _ = book.write(first_pass(), none, is_automatic: false)
  viewer.tab.store(:local, "notebook", json.encode(book), is_heard: false)
  viewer.sweep(motor: 28)
  expect viewer.slabs_and_motors() == ["Slab 2: 28 mm/s", "Slab 1: 12 mm/s"]
}

test "two tabs that sweep at once share the notebook, and their slabs get different numbers" {
  set_time_limit(10m)
  (one, other) = (Viewer.at_a_new_slab(), Viewer.at_a_new_slab())
  for _ in 0..2 {
    for viewer in [one, other] { viewer.send_ring(motor: 28) }
    wait_for_a_ring(motor: 28)
  }

  expect one.slabs_and_passes() == other.slabs_and_passes()
  expect one.slabs_and_passes().sorted()
    == ["Slab 1: 1.0", "Slab 1: 2.0", "Slab 2: 1.0", "Slab 2: 2.0"]
}

test "with no room to save, the notebook says so, and the readings can still be read" {
  set_time_limit(10m)
  viewer = Viewer.at_a_new_slab()
  viewer.tab.set_storage_full(true)
  for _ in 0..2 { viewer.sweep(motor: 28) }
  expect viewer.slabs_and_passes() == ["Slab 1: 2.0", "Slab 1: 1.0"]
  viewer.tab.click("Notebook")
  expect viewer.text(".notebook .alert")
    == "This browser won't save the notebook. Download it to keep it."
}

test "once there's room, a tab saves all its readings, and loses none of another tab's" {
  set_time_limit(10m)
  (first, second) = (Viewer.at_a_new_slab(), Viewer.at_a_new_slab())
  first.tab.set_storage_full(true)
  first.use_up_a_slab(28)
  expect first.is_warning()
  first.tab.set_storage_full(false)
  second.use_up_a_slab(30)
  for motor in [32, 34] { first.use_up_a_slab(motor) }

  var all: List<Text> = ["Slab 3: 34 mm/s", "Slab 2: 32 mm/s", "Slab 1: 30 mm/s", "Slab 1: 28 mm/s"]
  for viewer in [first, second] {
    expect viewer.slabs_and_motors() == all and not viewer.is_warning()
  }

  if each(false, true) {
    first.clear()
    all.clear()
  }

  for viewer in [first, second] {
    viewer.tab.reload()
    expect viewer.slabs_and_motors() == all
  }
}

test "a Clear that couldn't be saved is saved later, and spares what another tab wrote after it" {
  set_time_limit(10m)
  (first, second) = (Viewer.at_a_new_slab(), Viewer.at_a_new_slab())
  first.use_up_a_slab(28)
  first.tab.set_storage_full(true)
  first.clear()
  expect read_notebook(first.tab) == [] and first.is_warning()
  expect second.slabs_and_motors() == ["Slab 1: 28 mm/s"]

  first.tab.set_storage_full(false)
  second.sweep(30)
  first.sweep(32)
  both: List<Text> = ["Slab 3: 32 mm/s", "Slab 2: 30 mm/s"]
  expect first.slabs_and_motors() == both and not first.is_warning()
  first.tab.reload()
  expect first.slabs_and_motors() == both and not first.is_warning()
}

// Each reading is known by its Band. A test that drew its own steps would take too long with a GPU.
test "whichever tab sweeps or clears, and whenever the storage is full, just the right readings last" {
  set_time_limit(15m)
  var rng = random.new(each(1, 3))
  viewers = [Viewer.at_a_new_slab(), Viewer.at_a_new_slab()]
  var kept = List<Text>(), unsaved = [List<Text>(), List<Text>()]
  for turn in 0..10 {
    // The last two turns give each tab a chance to save.
    (tab, is_full) = if turn < 8 { (rng.below(2), rng.below(2) == 0) } else { (turn - 8, false) }
    viewer = viewers[tab]
    viewer.tab.set_storage_full(is_full)
    if not is_full and not kept.is_empty() and turn < 8 and rng.below(3) == 0 {
      viewer.clear()
      (kept, unsaved[tab]) = ([], [])
    } else {
      viewer.use_up_a_slab(40, band: 16 + 2 * turn)
      unsaved[tab].push("{16 + 2 * turn} mm")
      if not is_full { kept.append(replace(edit unsaved[tab], [])) }
    }

    for index, shown in viewers {
      expect read_notebook(shown.tab).map(row => row.band).sorted()
        == (kept + unsaved[index]).sorted()
      expect shown.is_warning() == not unsaved[index].is_empty()
    }
  }

  viewers[0].tab.reload()
  expect read_notebook(viewers[0].tab).map(row => row.band).sorted() == kept.sorted()
}

test "an unsaved reading stays picked when another tab saves one, and Clear is saved with both gone" {
  set_time_limit(10m)
  (first, second) = (Viewer.at_a_new_slab(), Viewer.at_a_new_slab())
  first.tab.set_storage_full(true)
  first.use_up_a_slab(28)
  for label in ["Notebook", "Plot Slab 1 at 9.4 s"] { first.tab.click(label) }
  first.tab.set_storage_full(false)
  second.use_up_a_slab(30)
  expect first.text(".key b") == "Slab 1, 1.0 passes, Motor 28 mm/s, Band 24 mm"

  first.tab.click("Close")
  first.clear()
  expect not first.is_warning()
  first.tab.reload()
  expect read_notebook(first.tab) == [] and read_notebook(second.tab) == []
}
