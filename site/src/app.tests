import test_tabs { BoundingBox, becomes_true, css, open_tab, role, wait }
import ./assay { Purity }
import ./autopilot
import ./testing/fixed_seeds { FixedSeeds, usual_seed }
import ./testing/readings { read_notebook }
import ./testing/twin { expect_same_piece }
import ./testing/viewer {
  Viewer, is_clear, is_dark, is_green, is_orange, is_pink, is_red, is_white, is_yellow,
}
import ./testing/worlds { run_for, run_until, sliders }

with test_tabs

test "the page opens on a cloudy slab with specks of three colors, and a band melting its left end" {
  set_time_limit(5m)
  viewer = Viewer()
  viewer.look_after(1s)
  expect viewer.sees_melt(6.0) and not viewer.sees_melt(30.0)
  expect not is_dark(viewer.color(90.0, 1.0)) and is_dark(viewer.color(90.0, -3.0))
  expect not is_dark(viewer.color(90.0, 23.0)) and is_dark(viewer.color(90.0, 27.0))

  colors = viewer.across(30.0, 110.0, 9.0) + viewer.across(30.0, 110.0, 15.0)
  expect colors.any(is_green) and colors.any(is_pink) and colors.any(is_yellow)
}

test "a ring hangs from the rail, and its lamp turns red while it's hurried" {
  set_time_limit(5m)
  viewer = Viewer()
  viewer.press_at(50.0)
  viewer.look_after(1s)
  expect is_green(viewer.color(50.0, -10.5))
  expect viewer.across(44.0, 56.0, 27.0).any(is_orange)
  expect not viewer.across(64.0, 76.0, 27.0).any(is_orange)

  // The far half of its right loop shows below the slab, and it lights the wall.
  expect viewer.across(53.6, 55.5, 26.0).any(is_orange)
  expect viewer.color(50.0, 30.0).r > viewer.color(90.0, 30.0).r + 30

  // At its top speed, it covers 24 of these cells in the first second.
  viewer.point_at(115.0)
  viewer.look_after(1s)
  expect is_red(viewer.color(74.0, -10.5))
  expect viewer.color(115.0, -10.5).r > 200
}

test "the mark's lines are as far apart as its label says, and the chart is low between them" {
  set_time_limit(5m)
  viewer = Viewer()
  expect viewer.text(".mark") == "Nothing is pure enough yet" and viewer.text(".limit") == "99.97%"
  viewer.tab.click("99.9%")
  wait(4s)
  viewer.press_at(-5.0)
  viewer.tab.pointer_up()
  viewer.look_after(10s)
  expect viewer.text(".limit") == "99.9%"

  half = F64(viewer.bracketed_length()) / 4.0
  middle = viewer.place_of(".mark")
  expect half > 8.0
  for cut in [middle - half, middle + half] { expect is_white(viewer.color(cut, -2.8)) }
  expect not is_white(viewer.color(middle, -2.8))

  // A raw column's bar reaches up to about 40, and the line for ten specks is at 42.4.
  expect viewer.across(100.0, 110.0, 41.5).any(is_green)
  expect not viewer.across(8.0, 16.0, 41.0).any(color => is_green(color) or is_pink(color))
  expect viewer.down(120.8, 42.0, 42.8).any(color => color.g > 120)
}

test "the saw cuts at the mark, the piece lands on the shelf, and a raw slab follows"
    with Seeds = FixedSeeds {} {
  set_time_limit(5m)
  viewer = Viewer()
  viewer.tab.click("Autopilot")
  viewer.tab.click("99.9%")
  wait(4s)
  viewer.tab.click("Send a ring")
  wait(6s)
  viewer.tab.click("Saw it off")
  expect becomes_true(30s, () => viewer.tab.is_disabled("New slab"))
  expect viewer.text(".coach") == "That's the longest piece that is 99.9% pure."
  expect viewer.text(".passes") == "2.0 passes"
  expect viewer.text(".entry b") == "Copper 2,000 | Gallium 1,600 | Boron 300"

  var twin = World(usual_seed)
  twin.choose(:fair)
  run_for(edit twin, 4s)
  twin.send_ring()
  run_for(edit twin, 6s)
  twin.saw()
  run_until(edit twin, it => it.phase != :cooling)
  expect_same_piece(viewer, twin)

  // This purity allows five specks to a millimeter.
  marked = viewer.tab.texts(css(".entry small")).sum(text => text.cut(' ').0.to_int() else 0)
  expect marked <= 5 * viewer.bracketed_length()

  // The blade is halfway down, and sparks are white hot at its tip.
  length = viewer.bracketed_length()
  cut = viewer.place_of(".mark") + F64(length) / 4.0
  viewer.look_after(1500ms)
  expect not is_dark(viewer.color(cut - 1.5, -7.0)) and not is_dark(viewer.color(cut + 1.5, -7.0))
  expect viewer.down(cut + 0.5, 11.0, 16.0)
    .any(color => color.r > 240 and color.g > 220 and color.b > 150)
  expect is_dark(viewer.color(10.0, 57.0))

  // The dirty end has fallen out of the chucks, and the piece hasn't left them yet.
  viewer.look_after(2s)
  expect is_dark(viewer.color(110.0, 4.0)) and not is_dark(viewer.color(110.0, 34.0))
  expect not is_dark(viewer.color(cut - 10.0, 4.0))

  viewer.look_after(3s)
  expect viewer.text(".kept b") == "{length} mm" and viewer.text(".kept em") == "best"
  expect viewer.text(".kept div") == "99.9% in 2 passes"
  expect is_clear(viewer.color(10.0, 57.0)) and is_dark(viewer.color(35.0, 57.0))
  expect viewer.text(".mark") == "Nothing is pure enough yet"
  expect not is_dark(viewer.color(110.0, 12.0))
}

test "in the middle of a pass, the mark and the legend give just the piece for each purity"
    with Seeds = FixedSeeds {} {
  set_time_limit(5m)
  viewer = Viewer()
  expect viewer.text(".entry small") == "no piece yet | no piece yet | no piece yet"
  viewer.tab.click("4×")
  wait(8s)
  viewer.tab.click("Pause")

  var twin = World(usual_seed)
  for _ in 0..4 * 8 * 60 {
    autopilot.act(edit twin)
    twin.step(sliders())
  }

  expect not twin.furnace.slab.is_solid()
  expect viewer.text(".entry b") == "Copper 2,000 | Gallium 1,600 | Boron 300"
  for purity in Purity.all {
    viewer.tab.click(purity.title)
    twin.choose(purity)
    expect viewer.text(".limit") == purity.title
    expect_same_piece(viewer, twin)
  }
}

// Lets a slab have this many rings, saws it by the key, and gives the length that was cut.
fn send_rings_and_saw(viewer: Viewer, rings: Int) -> Int {
  expect becomes_true(30s, () => viewer.tab.is_enabled("Send a ring"))
  for _ in 0..rings {
    viewer.tab.press("r")
    wait(2s)
  }

  viewer.tab.press("s")
  expect becomes_true(30s, () => viewer.tab.is_disabled("New slab"))
  viewer.bracketed_length()
}

test "the shelf lists the newest piece first, and calls only each purity's longest the best" {
  set_time_limit(5m)
  viewer = Viewer.at_a_new_slab()
  viewer.tab.click("99.9%")
  (longer, shorter) = (send_rings_and_saw(viewer, rings: 2), send_rings_and_saw(viewer, rings: 1))
  expect longer > shorter
  wait(2s)
  expect viewer.text(".kept b") == "{shorter} mm | {longer} mm"
  expect viewer.text(".kept div") == "99.9% in 1 pass | 99.9% in 2 passes"
  expect viewer.text(".kept b:has(+ em)") == "{longer} mm"

  // No claim stops a handler from starting the whole world afresh.
  viewer.tab.click("New slab")
  wait(1s)
  expect viewer.text(".kept b") == "{shorter} mm | {longer} mm"
}

test "the sliders set a band's speed and width, and time can be stopped or hurried" {
  set_time_limit(5m)
  viewer = Viewer()
  viewer.tab.type("Motor", "6")
  viewer.tab.type("Band", "40")
  expect viewer.text(".control b") == "6 mm/s | 40 mm"

  // The first ring starts at 2, and should cover 36 cells. The autopilot's next is 36 behind it.
  viewer.tab.click("4×")
  wait(3s)
  viewer.tab.click("Pause")
  viewer.look_after(5s)
  for x in [2.0, 30.0, 45.0] { expect viewer.sees_melt(x) }
  for x in [20.0, 53.0] { expect not viewer.sees_melt(x) }

  expect viewer.tab.is_checked("Autopilot")
  viewer.press_at(90.0)
  expect not viewer.tab.is_checked("Autopilot")
}

test "pressing an impurity shows it alone, in the slab and the chart, until it's pressed again" {
  set_time_limit(5m)
  viewer = Viewer()
  viewer.tab.click(css(".boron"))
  viewer.look_after(500ms)
  for y in [9.0, 47.5] {
    colors = viewer.across(30.0, 110.0, y)
    expect colors.any(color => is_yellow(color) or is_orange(color))
    expect not colors.any(is_green) and not colors.any(is_pink)
  }

  viewer.tab.click(css(".boron"))
  viewer.look_after(200ms)
  expect viewer.across(30.0, 110.0, 9.0).any(is_green)
}

test "after five passes the slab is yellow at one end, dirty at the other, and clear between" {
  set_time_limit(5m)
  viewer = Viewer()
  viewer.tab.click("4×")
  wait(7s)
  viewer.tab.click("Autopilot")
  viewer.look_after(6s)
  expect viewer.text(".passes") == "5.0 passes"
  expect viewer.text(".coach") == "Saw off the marked piece, or sweep again to make it longer."

  (near, middle, far) =
    (viewer.down(1.0, 1.0, 23.0), viewer.down(45.0, 1.0, 23.0), viewer.down(117.0, 1.0, 23.0))
  expect near.count(is_yellow) > 10 and not far.any(is_yellow)
  expect far.count(is_green) > 5 and not near.any(is_green)
  expect middle.count(is_clear) * 2 > middle.size and far.count(is_clear) * 4 < far.size

  // Light falls through the clear part alone.
  (lit, shaded) = (viewer.across(35.0, 45.0, 27.0), viewer.across(108.0, 118.0, 27.0))
  expect lit.sum(color => color.g) > 2 * shaded.sum(color => color.g)
}

test "the Motor's tip shows when it has the keyboard's focus" {
  tab = open_tab("/")
  tab.focus("Motor")
  wait(1s)
  expect tab.texts(role(:tooltip))
    == ["A slow ring cleans better, and a hurried one leaves stripes"]
}

test "every tip on the page shows to someone who goes through it with Tab" {
  tab = open_tab("/")
  var tips = Set<Text>()
  for _ in 0..tab.count(css("button, input, [tabindex]")) {
    tab.press("tab")
    wait(1s)
    for tip in tab.texts(role(:tooltip)) { tips.add(tip) }
  }

  var seen = 0
  for tip in tips { seen += tab.count(css("[data-tip=\"{tip}\"]")) }
  expect seen > 0 and seen == tab.count(css("[data-tip]"))
}

test "the header gives the passes and the bench time, which goes by the world's time" {
  set_time_limit(5m)
  viewer = Viewer()
  expect viewer.text(".tally > *") == "0.0 passes | 0.0 s bench time"
  viewer.tab.click("4×")
  wait(2s)
  viewer.tab.click("Pause")
  wait(2s)

  // Eight seconds have passed, less about half of one before the first ring melted anything.
  expect viewer.text(".tally > *") == "0.3 passes | 7.5 s bench time"
  viewer.tab.click("New slab")
  expect viewer.text(".tally > *") == "0.0 passes | 0.0 s bench time"
}

test "Send a ring keeps the focus while there's no room, and sends nothing until there is" {
  set_time_limit(5m)
  viewer = Viewer()
  viewer.tab.click("Autopilot")
  viewer.tab.focus("Send a ring")
  for _ in 0..2 {
    viewer.tab.press("enter")
    wait(500ms)
    viewer.tab.press("enter")
    expect viewer.tab.is_disabled("Send a ring") and viewer.tab.is_focused("Send a ring")
    wait(1400ms)
    expect viewer.tab.is_enabled("Send a ring") and viewer.tab.is_focused("Send a ring")
  }
}

test "the chart's scale puts a raw slab's bars between 10 and 100, and the 99.9% line at 10" {
  set_time_limit(5m)
  viewer = Viewer()
  viewer.tab.click("99.9%")
  viewer.look_after(200ms)
  expect viewer.text(".count") == "0 | 10 | 100" and viewer.text(".end-mark") == "0 mm | 240 mm"
  [zero, ten, hundred] = viewer.levels_of(".count") else panic("there should be three labels")
  expect viewer.levels_of(".limit")[0].is_near(ten, 0.25) and zero.is_near(48.0, 0.25)
  expect viewer.across(60.0, 110.0, ten - 1.0).any(is_green)
  expect viewer.across(60.0, 110.0, hundred + 0.7).all(is_dark)
}

test "at 320 px, the labels are clear of the window's edges, the footer and each other" {
  set_time_limit(10m)
  viewer = Viewer(width: 320, height: 568)
  for label in ["Autopilot", "99.9%", "4×"] { viewer.tab.click(label) }
  viewer.tab.type("Motor", "18")
  for _ in 0..2 { _ = send_rings_and_saw(viewer, rings: 2) }
  wait(2s)
  viewer.tab.click("99.97%")
  expect viewer.tab.count(css(".kept")) == 2 and not viewer.tab.overflows_horizontally(css("html"))

  footer = viewer.tab.bounding_box(css("main > footer"))
  boxes = viewer.tab.bounding_boxes(css(".labels > :not(.keys), .tally > *, header > button"))
  for index, box in boxes {
    expect box.x >= 0.0 and box.x + box.width <= 320.0 and box.y + box.height <= footer.y
    expect not boxes[..index].any(other => other.overlaps(box))
  }
}

test "the tip on each name says that it also shows that impurity's longest piece" {
  tab = open_tab("/")
  tab.focus(css(each(".copper", ".gallium", ".boron")))
  wait(1s)
  expect tab.has_text(role(:tooltip), "Press to see it alone, with its longest piece.")
}

test "on a phone, no dot in the legend touches any words" with Seeds = FixedSeeds {} {
  set_time_limit(5m)
  viewer = Viewer(width: 320, height: 568)
  for label in ["99.9%", "4×"] { viewer.tab.click(label) }
  wait(7s)
  viewer.tab.click("Pause")
  expect viewer.tab.texts(css(".entry small")).all(text => text.cut(' ').0.size == 3)

  for width in [320, 360, 401] {
    viewer.tab.resize(width, 568)
    words = viewer.tab.bounding_boxes(css(".entry b, .entry small"))
    dots = viewer.tab.bounding_boxes(css(".entry .dot"))
    expect dots.size == 3 and not viewer.tab.overflows_horizontally(css("html"))
    for dot in dots {
      around = BoundingBox { ..dot, x: dot.x - 3.0, width: dot.width + 6.0 }
      expect not words.any(box => box.overlaps(around))
    }

    for index, box in words { expect not words[..index].any(other => other.overlaps(box)) }
  }
}

// Presses Enter twice. The second time, the button should be unavailable, and do nothing.
fn press_twice(viewer: Viewer, button: Str) {
  viewer.tab.press("enter")
  wait(500ms)
  viewer.tab.press("enter")
  expect viewer.tab.is_disabled(button) and viewer.tab.is_focused(button)
}

test "New slab and Saw it off keep the focus once they're pressed" {
  set_time_limit(5m)
  viewer = Viewer()
  viewer.tab.click("Autopilot")
  viewer.tab.focus("New slab")
  press_twice(viewer, "New slab")
  wait(500ms)
  expect viewer.tab.is_enabled("New slab") and viewer.tab.is_focused("New slab")

  for label in ["4×", "Send a ring"] { viewer.tab.click(label) }
  wait(7s)
  viewer.tab.click("99.9%")
  viewer.tab.focus("Saw it off")
  press_twice(viewer, "Saw it off")
  wait(2s)
  expect viewer.tab.count(css(".kept")) == 1 and viewer.tab.is_focused("Saw it off")
}

test "the autopilot makes up the rest of the ten passes after five with one ring" {
  set_time_limit(10m)
  viewer = Viewer.at_a_new_slab()
  viewer.press_at(-10.0)
  for x in [130.0, -10.0, 130.0, -10.0, 130.0] {
    viewer.point_at(x)
    wait(2s)
  }

  expect viewer.text(".passes") == "5.0 passes"
  viewer.tab.pointer_up()
  viewer.tab.click("Autopilot")
  wait(12s)
  expect becomes_true(5s, () => viewer.text(".kept div") == "99.97% in 10 passes")
  expect read_notebook(viewer.tab)[0].passes == "10.0"
}
