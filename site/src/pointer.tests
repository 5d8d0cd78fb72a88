// A phone on its side is 844 by 340, where the picture and the buttons don't fit together.
import test_tabs { becomes_true, css, wait }
import ./seeds { Seeds }
import ./testing/fixed_seeds { FixedSeeds }
import ./testing/readings { read_notebook }
import ./testing/viewer { Viewer, is_green }

with test_tabs

// A page test has no pen, so this is all that's checked of one.
test "a pen takes a ring just where a finger does, and doesn't wait for the browser" {
  (pen, finger) = (device_of(PointerEvent { pen: true }), device_of(PointerEvent { touch: true }))
  expect finger.waits_for_browser and not pen.waits_for_browser
  at = vec2(F32(each(-13, -11, 60, 131, 133)), F32(each(-11, -10, 12, 31, 32)))
  expect pen.can_take_ring(at) == (-12 < at.x < 132 and -10.5 < at.y < 31.5)
}

// ## The mouse

test "on a phone the page fits, and a press melts the slab just if it's on the bench" {
  set_time_limit(5m)
  viewer = Viewer(width: 390, height: 800)
  expect not viewer.tab.overflows_horizontally(css("html"))
  viewer.press_at(50.0, y: 45.0)
  viewer.tab.pointer_up()
  viewer.press_at(100.0)
  viewer.look_after(1s)
  expect viewer.sees_melt(100.0) and not viewer.sees_melt(54.0)
}

test "the mouse takes a ring above the rail and far past an end, where a finger wouldn't" {
  set_time_limit(5m)
  viewer = Viewer(width: 844, height: 340)
  (x, y) = each((-42.0, 12.0), (60.0, -13.0))
  viewer.press_at(x, y)
  expect not viewer.tab.is_checked("Autopilot")
}

test "a right click takes no ring, and leaves the autopilot on" {
  set_time_limit(5m)
  viewer = Viewer()
  viewer.point_at(80.0)
  viewer.tab.right_click(css("canvas"))
  viewer.look_after(1s)
  expect viewer.tab.is_checked("Autopilot") and not viewer.sees_melt(83.0)
}

// ## Several fingers

test "a ring stays with the finger that holds it, whatever another one does" {
  set_time_limit(5m)
  viewer = Viewer()
  viewer.touch_at(1, 60.0)
  match each("taps the chart", "slides on the chart", "crosses with the mouse") {
    "taps the chart" => {
      viewer.touch_at(2, 100.0, y: 45.0)
      viewer.tab.finger_up(2)
    }
    "slides on the chart" => {
      viewer.touch_at(2, 100.0, y: 45.0)
      viewer.slide_to(2, 110.0, y: 45.0)
    }
    else => viewer.point_at(100.0)
  }

  viewer.look_after(2s)
  expect viewer.sees_melt(60.0) and viewer.text(".coach").starts_with("Ease it")

  viewer.slide_to(1, 80.0)
  viewer.look_after(3s)
  expect viewer.sees_melt(80.0) and not viewer.sees_melt(60.0)
  viewer.tab.finger_up(1)
  expect viewer.text(".coach").starts_with("Press on the slab")
}

test "a second finger on the slab takes over, and the first can then be lifted" {
  set_time_limit(5m)
  viewer = Viewer()
  viewer.touch_at(1, 100.0)
  viewer.touch_at(2, 60.0)
  viewer.tab.finger_up(1)
  viewer.look_after(2s)
  expect viewer.sees_melt(60.0) and viewer.sees_melt(110.0) and not viewer.sees_melt(100.0)
}

// ## Scrolling

test "a swipe in mid-pass that begins clear of the slab leaves the pass its k"
    with Seeds = FixedSeeds {} {
  set_time_limit(5m)
  (width, height, x, y, scrolls) =
    each((844, 340, -42.0, 12.0, true), (390, 800, 60.0, -40.0, false))
  viewer = Viewer.at_a_new_slab(width: width, height: height, is_phone: true)
  viewer.tab.press("r")
  wait(3s)
  expect viewer.swipe_scrolls(x, y, down: -90.0) == scrolls

  wait(7s)
  [reading] = read_notebook(viewer.tab) else panic("there should be one reading")
  expect reading.passes == "1.0" and reading.bench_time == "22.1 s" and reading.motor == "12 mm/s"
  expect any k in 4..=8 { reading.k.starts_with("Copper 0.0{k},") }
}

test "a swipe that scrolls leaves the autopilot on" {
  set_time_limit(5m)
  viewer = Viewer(width: 844, height: 340, is_phone: true)
  expect viewer.swipe_scrolls(-42.0, 12.0, down: -90.0) and viewer.tab.is_checked("Autopilot")
}

test "a swipe that scrolls leaves the saw waiting, and a sideways drag on the slab takes a ring" {
  set_time_limit(5m)
  viewer = Viewer.at_a_new_slab(width: 844, height: 340, is_phone: true)
  viewer.sweep()
  for label in ["99.9%", "Send a ring", "Saw it off"] { viewer.tab.click(label) }
  expect viewer.swipe_scrolls(-42.0, 12.0, down: -90.0)
  expect becomes_true(10s, () => viewer.tab.count(css(".kept")) == 1)

  wait(500ms)
  viewer.touch_at(1, 60.0)
  wait(300ms)
  viewer.slide_to(1, 90.0)
  viewer.look_after(1s)
  expect is_green(viewer.color(90.0, -10.5)) and not viewer.sees_melt(60.0)
  viewer.tab.finger_up(1)
  wait(2s)
  expect read_notebook(viewer.tab)[0].motor == "by hand"
}

// The rail is at -10.5 and the bracket at 31.5. 24 mm is 12 cells, and the slab has 120.
test "wherever a touch begins and whichever way it goes, it scrolls or takes a ring, never both" {
  set_time_limit(10m)
  viewer = Viewer(width: 844, height: 340, is_phone: true)
  viewer.tab.press("p")
  for x in [-13.0, -11.0, 60.0, 131.0, 133.0] {
    for y in [-11.5, -9.5, 12.0, 30.5, 32.5] {
      is_near_slab = -12.0 < x < 132.0 and -10.5 < y < 31.5
      for (right, down) in [(0.0, -30.0), (10.0, 30.0), (30.0, 0.0), (0.0, 0.0)] {
        // Taking a ring turns this off.
        if not viewer.tab.is_checked("Autopilot") { viewer.tab.click("Autopilot") }
        viewer.tab.scroll_by(css("main"), 0.0, -1000.0)
        scrolls = viewer.swipe_scrolls(x, y, right: right, down: down)
        takes_ring = not viewer.tab.is_checked("Autopilot")
        expect not (scrolls and takes_ring)
        expect takes_ring == is_near_slab and scrolls == (not is_near_slab and down != 0.0)
      }
    }
  }
}

// A slider is always worked.
test "a swipe that begins on any of the controls scrolls or works it, never both" {
  set_time_limit(5m)
  viewer = Viewer(width: 844, height: 340, is_phone: true)
  tab = viewer.tab
  tab.press("p")
  for control in ["Motor", "Band", "99.9%", "4×", "Autopilot", "Send a ring", "New slab"] {
    before = tab.screen()
    tab.scroll_by(css("main"), 0.0, 1000.0)
    tab.finger_down(control, 5.0, 2.0)
    place = tab.bounding_box(control)
    tab.finger_move(control, 5.0, 32.0)
    tab.finger_up()
    expect (tab.bounding_box(control) != place) != (tab.screen() != before)
    if control is "Motor" | "Band" { expect tab.screen() != before }
  }
}
