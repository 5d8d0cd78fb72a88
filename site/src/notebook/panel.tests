import json
import test_tabs { BrowserTab, becomes_true, css, open_blank_tab, open_tab, wait }
import ../assay { Purity }
import ../seeds { Seeds }
import ../twin { TwinSeeds }
import ../viewer { Viewer }
import ./notebook { Notebook }
import ./samples { by_hand, first_pass }

with test_tabs

// Opens the notebook in a browser that has kept this one. It has no GPU, so the bench stands still.
fn open_with(book: Notebook, width: Int? = none) -> BrowserTab {
  tab = open_blank_tab()
  if width is some(pixels) { tab.resize(pixels, 640) }
  tab.visit("/")
  tab.store(:local, "notebook", json.encode(book))
  tab.click("Notebook")
  tab
}

fn three_readings() -> Notebook {
  var book = Notebook()
  _ = book.write(first_pass(), none, is_automatic: false)
  _ = book.write(by_hand(), 1, is_automatic: false)
  _ = book.write(first_pass(), none, is_automatic: true)
  book
}

// Each row's cells.
fn rows(tab: BrowserTab) -> List<List<Text>> {
  tab.texts(css(".readings td")).chunks(10).map(cells => cells.list())
}

fn read_notebook(tab: BrowserTab) -> List<List<Text>> {
  tab.click("Notebook")
  listed = rows(tab)
  tab.click("Close")
  listed
}

// The autopilot is off, time runs at 4×, and a new slab is in the chucks.
fn at_a_new_slab() -> Viewer {
  viewer = Viewer()
  for label in ["Autopilot", "4×", "New slab"] { viewer.tab.click(label) }
  wait(500ms)
  viewer
}

test "an empty notebook says how to measure k" {
  tab = open_tab("/")
  tab.click("Notebook")
  expect tab.has_text(css(".how-to"), "To measure k, turn the autopilot off and press New slab.")
  expect tab.count(css(".alert", text: "The notebook that this browser kept can't be read.")) == 0
}

test "a notebook that can't be read is owned up to" {
  tab = open_tab("/")
  tab.store(:local, "notebook", "[1, 2")
  tab.click("Notebook")
  expect tab.count(css(".alert", text: "The notebook that this browser kept can't be read.")) == 1
}

test "the notebook lists each reading's figures, newest first" {
  expect rows(open_with(three_readings())).map(cells => cells.join("|")) == [
    "Slab 2|1.0|22.1 s|12 mm/s|24 mm|96 mm|8 mm|0 mm|Copper 0.06, gallium 0.17|Autopilot",
    "Slab 1|3.5|80.0 s|by hand|mixed|214 mm|170 mm|62 mm|No k: this wasn't the slab's first melt|Me",
    "Slab 1|1.0|22.1 s|12 mm/s|24 mm|96 mm|8 mm|0 mm|Copper 0.06, gallium 0.17|Me",
  ]
}

test "two rings sent in turn give two readings, which outlast a reload as the numbering does"
    with Seeds = TwinSeeds {} {
  set_time_limit(10m)
  viewer = at_a_new_slab()
  tab = viewer.tab
  tab.click("Send a ring")

  // The bench runs on while the notebook is open.
  tab.click("Notebook")
  wait(7s)
  [first] = rows(tab) else panic("there should be one reading")
  expect first[..5] == ["Slab 1", "1.0", "22.1 s", "12 mm/s", "24 mm"] and first[9] == "Me"
  expect first[8].starts_with("Copper 0.0")
  tab.click("Close")
  for index, purity in Purity.all {
    tab.click(purity.title)
    length = first[5 + index]
    expect viewer.text(".mark")
      == if length == "0 mm" { "Nothing is pure enough yet" } else { "Keep {length}" }
  }

  wait(2500ms)
  tab.click("Send a ring")
  wait(3s)
  tab.click("Pause")
  wait(1s)
  tab.click("4×")
  wait(4s)
  both = read_notebook(tab)
  expect both.size == 2 and both[1] == first
  expect both[0][..3] == ["Slab 1", "2.0", "44.3 s"] and both[0][8].starts_with("No k")

  tab.reload()
  expect read_notebook(tab) == both
  for label in ["Autopilot", "4×"] { tab.click(label) }
  wait(6s)
  expect read_notebook(tab).map(cells => cells[0]) == ["Slab 2", "Slab 1", "Slab 1"]
}

test "a Band that's moved and put back reads mixed, and a discarded melt writes nothing" {
  set_time_limit(10m)
  viewer = at_a_new_slab()
  tab = viewer.tab
  tab.click("Send a ring")
  wait(3s)
  tab.type("Band", "16")
  tab.type("Band", "12")
  wait(3500ms)
  [mixed] = read_notebook(tab) else panic("there should be one reading")
  expect mixed[3..5] == ["12 mm/s", "mixed"] and mixed[8] == "No k: the Band changed"

  tab.click("Send a ring")
  wait(3s)
  tab.click("New slab")
  wait(500ms)
  expect read_notebook(tab) == [mixed] and viewer.text(".bench-time") == "0.0 s bench time"

  tab.type("Motor", "9")
  tab.click("Send a ring")
  wait(4500ms)
  [newest, _] = read_notebook(tab) else panic("there should be two readings")
  expect newest[0] == "Slab 2" and newest[3] == "18 mm/s" and newest[8].starts_with("Copper 0.")
}

test "a ring that's held in the middle for a second reads half a pass, by hand" {
  set_time_limit(10m)
  viewer = at_a_new_slab()
  viewer.press_at(60.0)
  wait(300ms)
  viewer.tab.pointer_up()
  wait(3500ms)
  [held] = read_notebook(viewer.tab) else panic("there should be one reading")
  expect viewer.text(".passes") == "0.5 passes" and held[1] == "0.5"
  expect held[3..5] == ["by hand", "24 mm"] and held[8] == "No k: a ring was held"
}

test "the autopilot writes one reading by the time that it saws, with its piece's length" {
  set_time_limit(10m)
  viewer = at_a_new_slab()
  viewer.tab.click("Autopilot")
  wait(20s)
  expect becomes_true(5s, () => viewer.text(".kept b") != "")
  [row] = read_notebook(viewer.tab) else panic("there should be one reading")
  expect row[..3] == ["Slab 1", "10.0", "76.7 s"] and row[6] == viewer.text(".kept b")
  expect row[8..] == ["No k: more than one ring swept the slab", "Autopilot"]

  viewer.tab.reload()
  wait(100ms)
  expect read_notebook(viewer.tab) == [row]
  expect viewer.tab.is_visible("The pieces that you keep go on this shelf")
}
