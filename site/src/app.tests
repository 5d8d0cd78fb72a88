import test_tabs { becomes_true, css, open_tab, role, wait }
import ./assay { Purity }
import ./autopilot
import ./testing/fixed_seeds { FixedSeeds, usual_seed }
import ./testing/readings { read_notebook }
import ./testing/twin { expect_same_piece }
import ./testing/viewer { Viewer, is_clear, is_dark, is_green, is_pink, is_white }
import ./testing/worlds { run_for, run_until, sliders }

with test_tabs

test "the mark's lines are as far apart as its label says, and the chart is low between them" {
  set_time_limit(5m)
  viewer = Viewer()
  expect viewer.text(".mark") == "Nothing is pure enough yet" and viewer.text(".limit") == "99.97%"
  viewer.tab.click("99.9%")
  wait(4s)
  viewer.press_at(-5.0)
  viewer.tab.pointer_up()
  viewer.look_after(10s)
  expect viewer.text(".limit") == "99.9%"

  half = F64(viewer.bracketed_length()) / 4.0
  middle = viewer.place_of(".mark")
  expect half > 8.0
  for cut in [middle - half, middle + half] { expect is_white(viewer.color(cut, -2.8)) }
  expect not is_white(viewer.color(middle, -2.8))

  // A raw column's bar reaches up to about 40, and the line for ten specks is at 42.4.
  expect viewer.across(100.0, 110.0, 41.5).any(is_green)
  expect not viewer.across(8.0, 16.0, 41.0).any(color => is_green(color) or is_pink(color))
  expect viewer.down(120.8, 42.0, 42.8).any(color => color.g > 120)
}

test "the saw cuts at the mark, the piece lands on the shelf, and a raw slab follows"
    with Seeds = FixedSeeds {} {
  set_time_limit(5m)
  viewer = Viewer()
  viewer.tab.click("Autopilot")
  viewer.tab.click("99.9%")
  wait(4s)
  viewer.tab.click("Send a ring")
  wait(6s)
  viewer.tab.click("Saw it off")
  expect becomes_true(30s, () => viewer.tab.is_disabled("New slab"))
  expect viewer.text(".coach") == "That's the longest piece that is 99.9% pure."
  expect viewer.text(".passes") == "2.0 passes"
  expect viewer.text(".entry b") == "Copper 2,000 | Gallium 1,600 | Boron 300"

  var twin = World(usual_seed)
  twin.choose(:fair)
  run_for(edit twin, 4s)
  twin.send_ring()
  run_for(edit twin, 6s)
  twin.saw()
  run_until(edit twin, it => it.phase != :cooling)
  expect_same_piece(viewer, twin)

  // This purity allows five specks to a millimeter.
  marked = viewer.tab.texts(css(".entry small")).sum(text => text.cut(' ').0.to_int() else 0)
  expect marked <= 5 * viewer.bracketed_length()

  // The blade is halfway down, and sparks are white hot at its tip.
  length = viewer.bracketed_length()
  cut = viewer.place_of(".mark") + F64(length) / 4.0
  viewer.look_after(1500ms)
  expect not is_dark(viewer.color(cut - 1.5, -7.0)) and not is_dark(viewer.color(cut + 1.5, -7.0))
  expect viewer.down(cut + 0.5, 11.0, 16.0)
    .any(color => color.r > 240 and color.g > 220 and color.b > 150)
  expect is_dark(viewer.color(10.0, 57.0))

  // The dirty end has fallen out of the chucks, and the piece hasn't left them yet.
  viewer.look_after(2s)
  expect is_dark(viewer.color(110.0, 4.0)) and not is_dark(viewer.color(110.0, 34.0))
  expect not is_dark(viewer.color(cut - 10.0, 4.0))

  viewer.look_after(3s)
  expect viewer.text(".kept b") == "{length} mm" and viewer.text(".kept em") == "best"
  expect viewer.text(".kept div") == "99.9% in 2 passes"
  expect is_clear(viewer.color(10.0, 57.0)) and is_dark(viewer.color(35.0, 57.0))
  expect viewer.text(".mark") == "Nothing is pure enough yet"
  expect not is_dark(viewer.color(110.0, 12.0))
}

test "in the middle of a pass, the mark and the legend give just the piece for each purity"
    with Seeds = FixedSeeds {} {
  set_time_limit(5m)
  viewer = Viewer()
  expect viewer.text(".entry small") == "no piece yet | no piece yet | no piece yet"
  viewer.tab.click("4×")
  wait(8s)
  viewer.tab.click("Pause")

  var twin = World(usual_seed)
  for _ in 0..4 * 8 * 60 {
    autopilot.act(edit twin)
    twin.step(sliders())
  }

  expect not twin.furnace.slab.is_solid()
  expect viewer.text(".entry b") == "Copper 2,000 | Gallium 1,600 | Boron 300"
  for purity in Purity.all {
    viewer.tab.click(purity.title)
    twin.choose(purity)
    expect viewer.text(".limit") == purity.title
    expect_same_piece(viewer, twin)
  }
}

// Lets a slab have this many rings, saws it by the key, and gives the length that was cut.
fn send_rings_and_saw(viewer: Viewer, rings: Int) -> Int {
  expect becomes_true(30s, () => viewer.tab.is_enabled("Send a ring"))
  for _ in 0..rings {
    viewer.tab.press("r")
    wait(2s)
  }

  viewer.tab.press("s")
  expect becomes_true(30s, () => viewer.tab.is_disabled("New slab"))
  viewer.bracketed_length()
}

test "the shelf lists the newest piece first, and calls only each purity's longest the best" {
  set_time_limit(5m)
  viewer = Viewer.at_a_new_slab()
  viewer.tab.click("99.9%")
  (longer, shorter) = (send_rings_and_saw(viewer, rings: 2), send_rings_and_saw(viewer, rings: 1))
  expect longer > shorter
  wait(2s)
  expect viewer.text(".kept b") == "{shorter} mm | {longer} mm"
  expect viewer.text(".kept div") == "99.9% in 1 pass | 99.9% in 2 passes"
  expect viewer.text(".kept b:has(+ em)") == "{longer} mm"

  // No claim stops a handler from starting the whole world afresh.
  viewer.tab.click("New slab")
  wait(1s)
  expect viewer.text(".kept b") == "{shorter} mm | {longer} mm"
}

test "every tip on the page shows to someone who goes through it with Tab" {
  tab = open_tab("/")
  var tips = Set<Text>()
  for _ in 0..tab.count(css("button, input, [tabindex]")) {
    tab.press("tab")
    wait(1s)
    for tip in tab.texts(role(:tooltip)) { tips.add(tip) }
  }

  var seen = 0
  for tip in tips { seen += tab.count(css("[data-tip=\"{tip}\"]")) }
  expect seen > 0 and seen == tab.count(css("[data-tip]"))
}

test "the chart's scale puts a raw slab's bars between 10 and 100, and the 99.9% line at 10" {
  set_time_limit(5m)
  viewer = Viewer()
  viewer.tab.click("99.9%")
  viewer.look_after(200ms)
  expect viewer.text(".count") == "0 | 10 | 100" and viewer.text(".end-mark") == "0 mm | 240 mm"
  [zero, ten, hundred] = viewer.levels_of(".count") else panic("there should be three labels")
  expect viewer.levels_of(".limit")[0].is_near(ten, 0.25) and zero.is_near(48.0, 0.25)
  expect viewer.across(60.0, 110.0, ten - 1.0).any(is_green)
  expect viewer.across(60.0, 110.0, hundred + 0.7).all(is_dark)
}

test "at 320 px, the labels are clear of the window's edges, the footer and each other" {
  set_time_limit(10m)
  viewer = Viewer(width: 320, height: 568)
  for label in ["Autopilot", "99.9%", "4×"] { viewer.tab.click(label) }
  viewer.tab.type("Motor", "18")
  for _ in 0..2 { _ = send_rings_and_saw(viewer, rings: 2) }
  wait(2s)
  viewer.tab.click("99.97%")
  expect viewer.tab.count(css(".kept")) == 2 and not viewer.tab.overflows_horizontally(css("html"))

  footer = viewer.tab.bounding_box(css("main > footer"))
  boxes = viewer.tab.bounding_boxes(css(".labels > :not(.keys), .tally > *, header > button"))
  for index, box in boxes {
    expect box.x >= 0.0 and box.x + box.width <= 320.0 and box.y + box.height <= footer.y
    expect not boxes[..index].any(other => other.overlaps(box))
  }
}

test "the autopilot makes up the rest of the ten passes after five with one ring" {
  set_time_limit(10m)
  viewer = Viewer.at_a_new_slab()
  viewer.press_at(-10.0)
  for x in [130.0, -10.0, 130.0, -10.0, 130.0] {
    viewer.point_at(x)
    wait(2s)
  }

  expect viewer.text(".passes") == "5.0 passes"
  viewer.tab.pointer_up()
  viewer.tab.click("Autopilot")
  wait(12s)
  expect becomes_true(5s, () => viewer.text(".kept div") == "99.97% in 10 passes")
  expect read_notebook(viewer.tab)[0].passes == "10.0"
}
