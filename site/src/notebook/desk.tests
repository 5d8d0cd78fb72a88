// Two tabs that share a browser whose storage fills up.
import test_tabs { css, wait }
import ../viewer { Viewer }

with test_tabs

// The autopilot is off, and time runs at 4×.
fn open_bench() -> Viewer {
  viewer = Viewer()
  for label in ["Autopilot", "4×", "New slab"] { viewer.tab.click(label) }
  wait(300ms)
  viewer
}

// Makes a reading at this many millimeters a second, which is at least 28, and takes a new slab.
fn Viewer.sweep(self, motor: Int, band: Int = 24) {
  @tab.type("Motor", "{motor / 2}")
  @tab.type("Band", "{band / 2}")
  @tab.press("r")
  wait(3s)
  @tab.press("n")
  wait(300ms)
}

fn Viewer.is_warning(self) -> Bool {
  @tab.click("Notebook")
  is_shown = @tab.count(css(".notebook .alert")) > 0
  @tab.click("Close")
  is_shown
}

fn Viewer.slabs_and_motors(self) -> List<Text> {
  @readings().map(cells => "{cells[0]}: {cells[3]}")
}

fn Viewer.clear(self) {
  for label in ["Notebook", "Clear", "Clear it", "Close"] { @tab.click(label) }
}

test "once there's room, a tab saves all its readings, and loses none of another tab's" {
  set_time_limit(10m)
  (first, second) = (open_bench(), open_bench())
  first.tab.set_storage_full(true)
  first.sweep(28)
  expect first.is_warning()
  first.tab.set_storage_full(false)
  second.sweep(30)
  for motor in [32, 34] { first.sweep(motor) }

  var all: List<Text> = ["Slab 3: 34 mm/s", "Slab 2: 32 mm/s", "Slab 1: 30 mm/s", "Slab 1: 28 mm/s"]
  for viewer in [first, second] {
    expect viewer.slabs_and_motors() == all and not viewer.is_warning()
  }

  if each(false, true) {
    first.clear()
    all.clear()
  }

  for viewer in [first, second] {
    viewer.tab.reload()
    expect viewer.slabs_and_motors() == all
  }
}
