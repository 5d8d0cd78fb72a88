// Two tabs that share a browser whose storage fills up.
import random
import test_tabs { css }
import ../testing/readings { read_notebook }
import ../testing/viewer { Viewer }

with test_tabs

// The next reading will be of another slab.
fn Viewer.use_up_a_slab(self, motor: Int, band: Int = 24) {
  @sweep(motor, band)
  @take_a_new_slab()
}

fn Viewer.is_warning(self) -> Bool {
  @tab.click("Notebook")
  is_shown = @tab.count(css(".notebook .alert")) > 0
  @tab.click("Close")
  is_shown
}

fn Viewer.slabs_and_motors(self) -> List<Text> {
  read_notebook(@tab).map(row => "{row.slab}: {row.motor}")
}

fn Viewer.clear(self) {
  for label in ["Notebook", "Clear", "Clear it", "Close"] { @tab.click(label) }
}

test "once there's room, a tab saves all its readings, and loses none of another tab's" {
  set_time_limit(10m)
  (first, second) = (Viewer.at_a_new_slab(), Viewer.at_a_new_slab())
  first.tab.set_storage_full(true)
  first.use_up_a_slab(28)
  expect first.is_warning()
  first.tab.set_storage_full(false)
  second.use_up_a_slab(30)
  for motor in [32, 34] { first.use_up_a_slab(motor) }

  var all: List<Text> = ["Slab 3: 34 mm/s", "Slab 2: 32 mm/s", "Slab 1: 30 mm/s", "Slab 1: 28 mm/s"]
  for viewer in [first, second] {
    expect viewer.slabs_and_motors() == all and not viewer.is_warning()
  }

  if each(false, true) {
    first.clear()
    all.clear()
  }

  for viewer in [first, second] {
    viewer.tab.reload()
    expect viewer.slabs_and_motors() == all
  }
}

// Each reading is known by its Band. A test that drew its own steps would take too long with a GPU.
test "whichever tab sweeps or clears, and whenever the storage is full, just the right readings last" {
  set_time_limit(15m)
  var rng = random.new(each(1, 3))
  viewers = [Viewer.at_a_new_slab(), Viewer.at_a_new_slab()]
  var kept = List<Text>(), unsaved = [List<Text>(), List<Text>()]
  for turn in 0..10 {
    // The last two turns give each tab a chance to save.
    (tab, is_full) = if turn < 8 { (rng.below(2), rng.below(2) == 0) } else { (turn - 8, false) }
    viewer = viewers[tab]
    viewer.tab.set_storage_full(is_full)
    if not is_full and not kept.is_empty() and turn < 8 and rng.below(3) == 0 {
      viewer.clear()
      (kept, unsaved[tab]) = ([], [])
    } else {
      viewer.use_up_a_slab(40, band: 16 + 2 * turn)
      unsaved[tab].push("{16 + 2 * turn} mm")
      if not is_full { kept.append(replace(edit unsaved[tab], [])) }
    }

    for index, shown in viewers {
      expect read_notebook(shown.tab).map(row => row.band).sorted()
        == (kept + unsaved[index]).sorted()
      expect shown.is_warning() == not unsaved[index].is_empty()
    }
  }

  viewers[0].tab.reload()
  expect read_notebook(viewers[0].tab).map(row => row.band).sorted() == kept.sorted()
}

test "an unsaved reading stays picked when another tab saves one, and Clear is saved with both gone" {
  set_time_limit(10m)
  (first, second) = (Viewer.at_a_new_slab(), Viewer.at_a_new_slab())
  first.tab.set_storage_full(true)
  first.use_up_a_slab(28)
  for label in ["Notebook", "Plot Slab 1 at 9.4 s"] { first.tab.click(label) }
  first.tab.set_storage_full(false)
  second.use_up_a_slab(30)
  expect first.text(".key b") == "Slab 1, 1.0 passes, Motor 28 mm/s, Band 24 mm"

  first.tab.click("Close")
  first.clear()
  expect not first.is_warning()
  first.tab.reload()
  expect read_notebook(first.tab) == [] and read_notebook(second.tab) == []
}
