import test_tabs { wait }
import ../testing/viewer {
  Viewer, is_clear, is_dark, is_green, is_orange, is_pink, is_red, is_yellow,
}

with test_tabs

test "the page opens on a cloudy slab with specks of three colors, and a band melting its left end" {
  set_time_limit(5m)
  viewer = Viewer()
  viewer.look_after(1s)
  expect viewer.sees_melt(6.0) and not viewer.sees_melt(30.0)
  expect not is_dark(viewer.color(90.0, 1.0)) and is_dark(viewer.color(90.0, -3.0))
  expect not is_dark(viewer.color(90.0, 23.0)) and is_dark(viewer.color(90.0, 27.0))

  colors = viewer.across(30.0, 110.0, 9.0) + viewer.across(30.0, 110.0, 15.0)
  expect colors.any(is_green) and colors.any(is_pink) and colors.any(is_yellow)
}

test "a ring hangs from the rail, and its lamp turns red while it's hurried" {
  set_time_limit(5m)
  viewer = Viewer()
  viewer.press_at(50.0)
  viewer.look_after(1s)
  expect is_green(viewer.color(50.0, -10.5))
  expect viewer.across(44.0, 56.0, 27.0).any(is_orange)
  expect not viewer.across(64.0, 76.0, 27.0).any(is_orange)

  // The far half of its right loop shows below the slab, and it lights the wall.
  expect viewer.across(53.6, 55.5, 26.0).any(is_orange)
  expect viewer.color(50.0, 30.0).r > viewer.color(90.0, 30.0).r + 30

  // At its top speed, it covers 24 of these cells in the first second.
  viewer.point_at(115.0)
  viewer.look_after(1s)
  expect is_red(viewer.color(74.0, -10.5))
  expect viewer.color(115.0, -10.5).r > 200
}

test "after five passes the slab is yellow at one end, dirty at the other, and clear between" {
  set_time_limit(5m)
  viewer = Viewer()
  viewer.tab.click("4×")
  wait(7s)
  viewer.tab.click("Autopilot")
  viewer.look_after(6s)
  expect viewer.text(".passes") == "5.0 passes"
  expect viewer.text(".coach") == "Saw off the marked piece, or sweep again to make it longer."

  (near, middle, far) =
    (viewer.down(1.0, 1.0, 23.0), viewer.down(45.0, 1.0, 23.0), viewer.down(117.0, 1.0, 23.0))
  expect near.count(is_yellow) > 10 and not far.any(is_yellow)
  expect far.count(is_green) > 5 and not near.any(is_green)
  expect middle.count(is_clear) * 2 > middle.size and far.count(is_clear) * 4 < far.size

  // Light falls through the clear part alone.
  (lit, shaded) = (viewer.across(35.0, 45.0, 27.0), viewer.across(108.0, 118.0, 27.0))
  expect lit.sum(color => color.g) > 2 * shaded.sum(color => color.g)
}
