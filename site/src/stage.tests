// Fingers on a phone. At 844 by 340 the picture and the buttons don't fit together.
import test_tabs { becomes_true, css, wait }
import ./seeds { Seeds }
import ./twin { TwinSeeds }
import ./viewer { Viewer }

with test_tabs

// The autopilot is off, time runs at 4×, and a new slab is in the chucks.
fn at_a_new_slab(width: Int, height: Int) -> Viewer {
  viewer = Viewer(width: width, height: height, is_phone: true)
  viewer.tab.click("Autopilot")
  for key in ["f", "n"] { viewer.tab.press(key) }
  wait(500ms)
  viewer
}

test "a swipe in mid-pass that begins clear of the slab leaves the pass its k"
    with Seeds = TwinSeeds {} {
  set_time_limit(5m)
  (width, height, x, y, scrolls) =
    each((844, 340, -42.0, 12.0, true), (390, 800, 60.0, -40.0, false))
  viewer = at_a_new_slab(width, height)
  viewer.tab.press("r")
  wait(3s)
  expect viewer.swipe_scrolls(x, y, down: -90.0) == scrolls

  wait(7s)
  [reading] = viewer.readings() else panic("there should be one reading")
  expect reading[1..4] == ["1.0", "22.1 s", "12 mm/s"]
  expect any k in 4..=8 { reading[9].starts_with("Copper 0.0{k},") }
}

test "a swipe that scrolls leaves the autopilot on" {
  set_time_limit(5m)
  viewer = Viewer(width: 844, height: 340, is_phone: true)
  expect viewer.swipe_scrolls(-42.0, 12.0, down: -90.0) and viewer.tab.is_checked("Autopilot")
}

test "a swipe that scrolls leaves the saw waiting, and a sideways drag on the slab takes a ring" {
  set_time_limit(5m)
  viewer = at_a_new_slab(844, 340)
  viewer.tab.press("r")
  wait(7s)
  for label in ["99.9%", "Send a ring", "Saw it off"] { viewer.tab.click(label) }
  expect viewer.swipe_scrolls(-42.0, 12.0, down: -90.0)
  expect becomes_true(10s, () => viewer.tab.count(css(".kept")) == 1)

  wait(500ms)
  viewer.touch_at(1, 60.0)
  wait(300ms)
  viewer.slide_to(1, 90.0)
  viewer.look_after(1s)
  expect viewer.sees_melt(90.0) and not viewer.sees_melt(60.0)
  viewer.tab.finger_up(1)
  wait(2s)
  expect viewer.readings()[0][3] == "by hand"
}
