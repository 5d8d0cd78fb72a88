import test_tabs { css, wait }
import ./seeds { Seeds }
import ./testing/fixed_seeds { FixedSeeds }
import ./testing/viewer { Viewer, is_dark, is_green }

with test_tabs

test "the chart's scale puts a raw slab's bars between 10 and 100, and the 99.9% line at 10" {
  set_time_limit(5m)
  viewer = Viewer()
  viewer.tab.click("99.9%")
  viewer.look_after(200ms)
  expect viewer.text(".count") == "0 | 10 | 100" and viewer.text(".end-mark") == "0 mm | 240 mm"
  [zero, ten, hundred] = viewer.levels_of(".count") else panic("there should be three labels")
  expect viewer.levels_of(".limit")[0].is_near(ten, 0.25) and zero.is_near(48.0, 0.25)
  expect viewer.across(60.0, 110.0, ten - 1.0).any(is_green)
  expect viewer.across(60.0, 110.0, hundred + 0.7).all(is_dark)
}

test "at 320 px, the labels are clear of the window's edges, the footer and each other" {
  set_time_limit(10m)
  viewer = Viewer(width: 320, height: 568)
  for label in ["Autopilot", "99.9%", "4×"] { viewer.tab.click(label) }
  viewer.tab.type("Motor", "18")
  for _ in 0..2 { _ = viewer.send_rings_and_saw(rings: 2) }
  wait(2s)
  viewer.tab.click("99.97%")
  expect viewer.tab.count(css(".kept")) == 2 and not viewer.tab.overflows_horizontally(css("html"))

  footer = viewer.tab.bounding_box(css("main > footer"))
  boxes = viewer.tab.bounding_boxes(css(".labels > :not(.keys), .tally > *, header > button"))
  for index, box in boxes {
    expect box.x >= 0.0 and box.x + box.width <= 320.0 and box.y + box.height <= footer.y
    expect not boxes[..index].any(other => other.overlaps(box))
  }
}

fn expect_whole_label(viewer: Viewer, label: Str, width: Int) {
  expect viewer.text(".mark") == label and not viewer.tab.overflows_horizontally(css("html"))
  box = viewer.tab.bounding_box(css(".mark"))
  expect box.x >= 0.0 and box.x + box.width <= F64(width)
}

// The seed has to give a new slab on which just one column is low enough in gallium for 99.97%.
fn expect_whole_labels(column: F64) {
  width = each(320, 500)
  viewer = Viewer.at_a_new_slab(width: width)
  viewer.tab.click(css(".gallium"))
  expect_whole_label(viewer, "Gallium alone: 2 mm", width)

  // It moves in no farther than it has to, so it's still under its piece.
  expect (viewer.place_of(".mark") - column).abs() < 20.0
  viewer.tab.click("99.99%")
  expect_whole_label(viewer, "Gallium alone: nothing yet", width)
}

test "on a phone the label is whole, with 2 mm at the left end or with no piece"
    with Seeds = FixedSeeds { seed: 2991 } {
  set_time_limit(5m)
  expect_whole_labels(0.0)
}

test "on a phone the label is whole, with 2 mm at the right end or with no piece"
    with Seeds = FixedSeeds { seed: 636 } {
  set_time_limit(5m)
  expect_whole_labels(119.0)
}
