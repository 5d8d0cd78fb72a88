import test_tabs { becomes_true, css, open_tab, role, wait }
import ./testing/readings { read_notebook }
import ./testing/viewer { Viewer }

with test_tabs

test "every tip on the page shows to someone who goes through it with Tab" {
  tab = open_tab("/")
  var tips = Set<Text>()
  for _ in 0..tab.count(css("button, input, [tabindex]")) {
    tab.press("tab")
    wait(1s)
    for tip in tab.texts(role(:tooltip)) { tips.add(tip) }
  }

  var seen = 0
  for tip in tips { seen += tab.count(css("[data-tip=\"{tip}\"]")) }
  expect seen > 0 and seen == tab.count(css("[data-tip]"))
}

test "the autopilot makes up the rest of the ten passes after five with one ring" {
  set_time_limit(10m)
  viewer = Viewer.at_a_new_slab()
  viewer.press_at(-10.0)
  for x in [130.0, -10.0, 130.0, -10.0, 130.0] {
    viewer.point_at(x)
    wait(2s)
  }

  expect viewer.text(".passes") == "5.0 passes"
  viewer.tab.pointer_up()
  viewer.tab.click("Autopilot")
  wait(12s)
  expect becomes_true(5s, () => viewer.text(".kept div") == "99.97% in 10 passes")
  expect read_notebook(viewer.tab)[0].passes == "10.0"
}
