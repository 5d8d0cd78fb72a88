// Tests of the page as a whole. Those of one part are beside that part.
import test_tabs { css, open_tab, role, wait }
import ./testing/readings { read_notebook }
import ./testing/viewer { Viewer }

with test_tabs

test "the example in README.md goes from a new slab to a k, and to a piece on the shelf" {
  set_time_limit(10m)
  viewer = Viewer.at_a_new_slab()
  viewer.tab.click("99.9%")
  viewer.sweep()
  reading = read_notebook(viewer.tab)[0]
  expect reading.passes == "1.0" and reading.bench_time == "22.1 s"
  expect any copper in 4..=9 {
    any gallium in 13..=23 { reading.k == "Copper 0.0{copper}, gallium 0.{gallium}" }
  }

  for _ in 0..2 { viewer.sweep() }
  length = viewer.bracketed_length()
  expect 210 <= length <= 218
  for label in ["1×", "Saw it off"] { viewer.tab.click(label) }
  wait(7s)
  expect viewer.text(".kept b") == "{length} mm" and viewer.text(".kept div") == "99.9% in 3 passes"
}

test "every tip on the page shows to someone who goes through it with Tab" {
  tab = open_tab("/")
  var tips = Set<Text>()
  for _ in 0..tab.count(css("button, input, [tabindex]")) {
    tab.press("tab")
    wait(1s)
    for tip in tab.texts(role(:tooltip)) { tips.add(tip) }
  }

  var seen = 0
  for tip in tips { seen += tab.count(css("[data-tip=\"{tip}\"]")) }
  expect seen > 0 and seen == tab.count(css("[data-tip]"))
}
