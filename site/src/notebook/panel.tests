import json
import test_tabs { BrowserTab, css, open_blank_tab, open_tab, wait }
import ../assay { Purity }
import ../seeds { Seeds }
import ../testing/fixed_seeds { FixedSeeds }
import ../testing/readings { read_notebook }
import ../testing/viewer { Viewer }
import ./notebook { Notebook }
import ./samples { by_hand, first_pass }

with test_tabs

// Opens the notebook in a browser that has kept this one. It has no GPU, so the bench stands still.
fn open_with(book: Notebook, width: Int? = none) -> BrowserTab {
  tab = open_blank_tab()
  if width is some(pixels) { tab.resize(pixels, 640) }
  tab.visit("/")
  tab.store(:local, "notebook", json.encode(book))
  tab.click("Notebook")
  tab
}

fn three_readings() -> Notebook {
  var book = Notebook()
  _ = book.write(first_pass(), none, is_automatic: false)
  _ = book.write(by_hand(), 1, is_automatic: false)
  _ = book.write(first_pass(), none, is_automatic: true)
  book
}

test "an empty notebook says how to measure k" {
  tab = open_tab("/")
  tab.click("Notebook")
  expect tab.has_text(css(".how-to"), "To measure k, turn the autopilot off and press New slab.")
  expect tab.count(css(".notebook .alert")) == 0
}

test "the notebook lists each reading's figures, newest first" {
  cells = open_with(three_readings()).texts(css(".readings td"))
  expect cells.chunks(10).map(row => row.join("|")) == [
    "Slab 2|1.0|22.1 s|12 mm/s|24 mm|96 mm|8 mm|0 mm|Autopilot|Copper 0.06, gallium 0.17",
    "Slab 1|3.5|80.0 s|by hand|mixed|214 mm|170 mm|62 mm|Me|No k: this wasn't the slab's first melt",
    "Slab 1|1.0|22.1 s|12 mm/s|24 mm|96 mm|8 mm|0 mm|Me|Copper 0.06, gallium 0.17",
  ]
}

test "two rings sent in turn give two readings, which outlast a reload as the numbering does"
    with Seeds = FixedSeeds {} {
  set_time_limit(10m)
  viewer = Viewer.at_a_new_slab()
  tab = viewer.tab
  tab.click("Send a ring")

  // The bench runs on while the notebook is open.
  tab.click("Notebook")
  wait(7s)
  [first] = read_notebook(tab) else panic("there should be one reading")
  expect first.slab == "Slab 1" and first.passes == "1.0" and first.bench_time == "22.1 s"
  expect first.motor == "12 mm/s" and first.band == "24 mm" and first.run_by == "Me"
  expect first.k.starts_with("Copper 0.0")
  tab.click("Close")
  for purity in Purity.all {
    tab.click(purity.title)
    length = first.length(purity)
    expect viewer.text(".mark")
      == if length == "0 mm" { "Nothing is pure enough yet" } else { "Keep {length}" }
  }

  wait(2500ms)
  tab.click("Send a ring")
  wait(3s)
  tab.click("Pause")
  wait(1s)
  tab.click("4×")
  wait(4s)
  both = read_notebook(tab)
  expect both.size == 2 and both[1] == first
  expect both[0].slab == "Slab 1" and both[0].passes == "2.0" and both[0].bench_time == "44.3 s"
  expect both[0].k.starts_with("No k")

  tab.reload()
  expect read_notebook(tab) == both
  for label in ["Notebook", "Download", "Close"] { tab.click(label) }
  expect tab.downloads().map(file => file.text().lines().size) == [7]
  for label in ["Autopilot", "4×"] { tab.click(label) }
  wait(6s)
  expect read_notebook(tab).map(row => row.slab) == ["Slab 2", "Slab 1", "Slab 1"]
}

test "a Band that's moved and put back reads mixed, and a discarded melt writes nothing" {
  set_time_limit(10m)
  viewer = Viewer.at_a_new_slab()
  tab = viewer.tab
  tab.click("Send a ring")
  wait(3s)
  tab.type("Band", "32")
  tab.type("Band", "24")
  wait(3500ms)
  [mixed] = read_notebook(tab) else panic("there should be one reading")
  expect mixed.motor == "12 mm/s" and mixed.band == "mixed" and mixed.k == "No k: the Band changed"

  tab.click("Send a ring")
  wait(3s)
  viewer.take_a_new_slab()
  expect read_notebook(tab) == [mixed] and viewer.text(".bench-time") == "0.0 s bench time"

  viewer.sweep(motor: 18)
  [newest, _] = read_notebook(tab) else panic("there should be two readings")
  expect newest.slab == "Slab 2" and newest.motor == "18 mm/s" and newest.k.starts_with("Copper 0.")
}

test "a ring that's held in the middle for a second reads half a pass, by hand" {
  set_time_limit(10m)
  viewer = Viewer.at_a_new_slab()
  viewer.press_at(60.0)
  wait(300ms)
  viewer.tab.pointer_up()
  wait(3500ms)
  [held] = read_notebook(viewer.tab) else panic("there should be one reading")
  expect viewer.text(".passes") == "0.5 passes" and held.passes == "0.5"
  expect held.motor == "by hand" and held.band == "24 mm" and held.k == "No k: a ring was held"
}

test "a ring that's held clear of the slab still costs the pass its k" {
  set_time_limit(5m)
  viewer = Viewer.at_a_new_slab()
  viewer.send_ring()
  wait(20s / 4)
  viewer.press_at(-12.0)
  wait(1500ms)
  viewer.tab.pointer_up()
  [held] = read_notebook(viewer.tab) else panic("there should be one reading")
  expect held.passes == "1.0" and held.bench_time == "22.1 s"
  expect held.motor == "by hand" and held.k == "No k: a ring was held"
}

fn key_of(tab: BrowserTab) -> List<Text> { tab.texts(css(".key b, .key span")) }

// The middles of the targets, across or down the page.
fn xs(tab: BrowserTab, selector: Str) -> List<F64> {
  tab.bounding_boxes(css(selector)).map(box => box.x + box.width / 2.0)
}

fn ys(tab: BrowserTab, selector: Str) -> List<F64> {
  tab.bounding_boxes(css(selector)).map(box => box.y + box.height / 2.0)
}

// These two read a place off the plot as a student would, by the labels on its axes.
fn millimeters_at(tab: BrowserTab, x: F64) -> F64 {
  ticks = xs(tab, ".distance")
  240.0 * (x - ticks[0]) / (ticks[6] - ticks[0])
}

fn decades_at(tab: BrowserTab, y: F64) -> F64 {
  ticks = ys(tab, ".level")
  -2.0 + 3.0 * (y - ticks[0]) / (ticks[3] - ticks[0])
}

test "the newest reading is plotted on labeled axes, with a dashed curve that stops a band short" {
  set_time_limit(2m)
  tab = open_with(three_readings(), width: 1100)
  expect key_of(tab)
    == ["Slab 2, 1.0 passes, Motor 12 mm/s, Band 24 mm", "The textbook's curve for k = 0.06"]
  expect tab.texts(css(".key small"))
    == ["In each 20 mm: 19, 22, 24, 34, 47, 43, 50, 55, 60, 65, 81, 1500"]
  expect tab.texts(css(".level")) == ["0.01", "0.1", "1", "10", "0"]
  expect tab.texts(css(".distance")) == ["0", "40", "80", "120", "160", "200", "240"]

  (across, down) = (xs(tab, ".point"), ys(tab, ".point"))
  for (slice, mm, ratio) in [(0, 10.0, 0.114), (5, 110.0, 0.258), (11, 230.0, 9.0)] {
    expect millimeters_at(tab, across[slice]).is_near(mm, 1.0)
    expect decades_at(tab, down[slice]).is_near(ratio.log10(), 0.02)
  }

  // It rises from k to 1 − 0.94·exp(−0.54).
  box = tab.bounding_box(css(".plot > svg .curve"))
  expect millimeters_at(tab, box.x).is_near(0.0, 1.0)
  expect millimeters_at(tab, box.x + box.width).is_near(216.0, 1.0)
  expect decades_at(tab, box.y + box.height).is_near(0.06.log10(), 0.02)
  expect decades_at(tab, box.y).is_near(0.452.log10(), 0.02)
}

test "a count of zero is in a row of its own, below the scale, and the line doesn't go there" {
  set_time_limit(2m)
  tab = open_with(three_readings(), width: 1100)
  tab.click("Plot Slab 1 at 80.0 s")
  (zero, down) = (ys(tab, ".level")[4], ys(tab, ".point"))
  expect down.map(y => y.is_near(zero, 1.0)) == [true, true, false, true][..] + [false; 8]
  expect decades_at(tab, down[2]).is_near(0.006.log10(), 0.02) and down[2] < zero - 20.0

  line = tab.bounding_box(css(".profile"))
  expect line.y + line.height < zero - 20.0 and tab.count(css(".curve")) == 0
}

test "the keyboard picks an impurity and three readings, and works no shortcut of the bench's" {
  set_time_limit(2m)
  var book = three_readings()
  _ = book.write(first_pass(), none, is_automatic: false)
  tab = open_with(book, width: each(320, 880, 1060))
  tab_to(tab, "Gallium")
  tab.press("enter")
  for label in ["3 at 22.1", "2 at 22.1", "1 at 80.0", "1 at 22.1"] {
    tab_to(tab, "Plot Slab {label} s")
    tab.press("space")
  }

  expect not tab.is_checked("Plot Slab 3 at 22.1 s") and tab.is_checked("Plot Slab 2 at 22.1 s")
  expect key_of(tab) == [
    "Slab 2, 1.0 passes, Motor 12 mm/s, Band 24 mm",
    "The textbook's curve for k = 0.17",
    "Slab 1, 3.5 passes, Motor by hand, Band mixed",
    "No k: this wasn't the slab's first melt",
    "Slab 1, 1.0 passes, Motor 12 mm/s, Band 24 mm",
    "The textbook's curve for k = 0.17",
  ]
  expect tab.count(css(".profile")) == 3 and tab.count(css(".plot > svg .curve")) == 2
  expect not tab.overflows_horizontally(css("dialog"))
    and not tab.overflows_horizontally(css(".readings"))

  tab_to(tab, "Boron")
  tab.press("enter")
  expect tab.texts(css(".key span")) == List.filled(3, "No k: boron has too few specks")
  expect tab.count(css(".profile")) == 3 and tab.count(css(".curve")) == 0

  for key in ["n", "r", "s", "p", "escape"] { tab.press(key) }
  expect tab.is_focused("Notebook") and tab.texts(css(".coach"))[0].starts_with("Press on the slab")
}

fn tab_to(tab: BrowserTab, target: Str) {
  for _ in 0..20 {
    if tab.is_focused(target) { return }
    tab.press("tab")
  }

  panic("Tab never reached {target}")
}

test "three slabs swept at three speeds plot as three profiles, whose curves end at 216 mm" {
  set_time_limit(10m)
  viewer = Viewer.at_a_new_slab()
  tab = viewer.tab
  for motor in [4, 18, 28] {
    viewer.sweep(motor)
    viewer.take_a_new_slab()
  }

  tab.click("Notebook")
  for label in ["Slab 1 at 66.5 s", "Slab 2 at 14.7 s", "Slab 3 at 9.4 s"] {
    tab.click("Plot {label}")
  }

  expect tab.count(css(".profile")) == 3
  expect tab.bounding_boxes(css(".plot > svg .curve"))
      .map(box => millimeters_at(tab, box.x + box.width).is_near(216.0, 1.0))
    == [true; 3]
}

test "Download has a header, and a row for each reading and impurity, oldest first" {
  tab = open_with(three_readings())
  tab.click("Download")
  [file] = tab.downloads() else panic("there should be one file")
  lines = file.text().lines()
  expect file.name == "notebook.csv" and lines.size == 10
  expect lines[0].starts_with(
    "Slab,Passes,Bench time (s),Motor (mm/s),Band (mm),Longest at 99.9% (mm),Longest at 99.97% (mm),"
      + "Longest at 99.99% (mm),Autopilot,Impurity,k,Why no k,Count 0-20 mm,Count 20-40 mm,"
  )
  expect lines[0].ends_with(",Count 220-240 mm")
    and lines.all(line => line.split(',').list().size == 24)
  expect lines[1..5] == [
    "1,1.0,22.1,12,24,96,8,0,off,Copper,0.06,,19,22,24,34,47,43,50,55,60,65,81,1500",
    "1,1.0,22.1,12,24,96,8,0,off,Gallium,0.17,,42,42,66,55,70,78,85,90,95,100,107,770",
    "1,1.0,22.1,12,24,96,8,0,off,Boron,,boron has too few specks,45,30,25,25,25,25,25,25,25,25,25,0",
    "1,3.5,80.0,by hand,mixed,214,170,62,off,Copper,,this wasn't the slab's first melt,0,0,1,0,2,3,5,9,20,60,400,1500",
  ]
  expect lines[9].starts_with("2,1.0,22.1,12,24,96,8,0,on,Boron,")
}

test "Clear asks first, and nothing is lost unless the answer is yes" {
  set_time_limit(2m)
  tab = open_with(three_readings())
  before = tab.stored(:local, "notebook")
  tab.click("Clear")
  if each(true, false) { tab.click("Cancel") } else { tab.press("escape") }
  expect read_notebook(tab).size == 3
    and tab.stored(:local, "notebook") == before
    and tab.is_focused("Clear")

  tab.click("Clear")
  tab.click("Clear it")
  expect tab.count(css(".how-to")) == 1 and tab.is_focused("Close")
  tab.reload()
  expect read_notebook(tab) == []
}

test "a full notebook fits a phone, and the keyboard reaches its oldest reading" {
  set_time_limit(5m)
  var book = Notebook()
  for _ in 0..100 { _ = book.write(first_pass(), none, is_automatic: false) }
  tab = open_with(book, width: 320)
  expect not tab.overflows_horizontally(css("dialog"))
  tab.click("Download")
  expect tab.downloads()[0].text().lines().size == 301

  tab_to(tab, "Plot Slab 100 at 22.1 s")
  for _ in 0..99 {
    tab.press("tab")
    wait(50ms)
  }

  tab.press("space")
  expect key_of(tab)[0].starts_with("Slab 1,")
}

test "the bench's keys stay off when the notebook's focused row goes, or its plot is pressed" {
  set_time_limit(2m)
  tab = open_with(three_readings(), width: 1100)
  tab.click("Plot Slab 2 at 22.1 s")
  if each(true, false) {
    tab.store(:local, "notebook", json.encode(Notebook()))
  } else {
    tab.click(css(".plot > svg"))
  }

  wait(100ms)
  tab.press("n")
  tab.click("Close")
  expect tab.texts(css(".coach"))[0].starts_with("Press on the slab")
}
