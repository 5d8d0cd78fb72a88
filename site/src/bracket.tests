import test_tabs { TestColor, becomes_true, css, wait }
import ./assay { Purity }
import ./autopilot
import ./seeds { Seeds }
import ./testing/fixed_seeds { FixedSeeds, usual_seed }
import ./testing/twin { expect_same_piece, expect_same_piece_alone }
import ./testing/viewer { Viewer, is_green, is_pink, is_white, is_yellow }
import ./testing/worlds { sliders }

with test_tabs

// The cuts that the label stands for. It has to be in the middle of its piece.
fn labelled_cuts(viewer: Viewer, alone: Kind? = none) -> List<Int> {
  (middle, half) = (viewer.place_of(".mark"), F64(viewer.bracketed_length(alone)) / 4.0)
  [middle - half, middle + half].map(x => x.round().to_int() else panic("it's off the page"))
}

// The cuts that have an arrow over them in the last picture. Each has to be of this color.
fn drawn_cuts(viewer: Viewer, has_color: fn(TestColor) -> Bool) -> List<Int> {
  var cuts = List<Int>()
  for cut in 0..=120 {
    color = viewer.color(F64(cut), -2.4)
    if color.r + color.g + color.b < 300 { continue }
    expect has_color(color)
    cuts.push(cut)
  }

  cuts
}

// ## The mark

test "the mark's lines are as far apart as its label says, and the chart is low between them" {
  set_time_limit(5m)
  viewer = Viewer()
  expect viewer.text(".mark") == "Nothing is pure enough yet" and viewer.text(".limit") == "99.97%"
  viewer.tab.click("99.9%")
  wait(4s)
  viewer.press_at(-5.0)
  viewer.tab.pointer_up()
  viewer.look_after(10s)
  expect viewer.text(".limit") == "99.9%"

  half = F64(viewer.bracketed_length()) / 4.0
  middle = viewer.place_of(".mark")
  expect half > 8.0
  for cut in [middle - half, middle + half] { expect is_white(viewer.color(cut, -2.8)) }
  expect not is_white(viewer.color(middle, -2.8))

  // A raw column's bar reaches up to about 40, and the line for ten specks is at 42.4.
  expect viewer.across(100.0, 110.0, 41.5).any(is_green)
  expect not viewer.across(8.0, 16.0, 41.0).any(color => is_green(color) or is_pink(color))
  expect viewer.down(120.8, 42.0, 42.8).any(color => color.g > 120)
}

test "in the middle of a pass, the mark and the legend give just the piece for each purity"
    with Seeds = FixedSeeds {} {
  set_time_limit(5m)
  viewer = Viewer()
  expect viewer.text(".entry small") == "no piece yet | no piece yet | no piece yet"
  viewer.tab.click("4×")
  wait(8s)
  viewer.tab.click("Pause")

  var twin = World(usual_seed)
  for _ in 0..4 * 8 * 60 {
    autopilot.act(edit twin)
    twin.step(sliders())
  }

  expect not twin.furnace.slab.is_solid()
  expect viewer.text(".entry b") == "Copper 2,000 | Gallium 1,600 | Boron 300"
  for purity in Purity.all {
    viewer.tab.click(purity.title)
    twin.choose(purity)
    expect viewer.text(".limit") == purity.title
    expect_same_piece(viewer, twin)
  }
}

// ## One impurity alone

test "a raw slab is all pure enough for boron alone, and none of it is for copper"
    with Seeds = FixedSeeds {} {
  set_time_limit(5m)
  viewer = Viewer.at_a_new_slab()
  viewer.tab.click("99.97%")
  viewer.tab.click(css(".boron"))
  viewer.look_after(200ms)
  expect viewer.text(".mark") == "Boron alone: 240 mm"
  expect drawn_cuts(viewer, is_yellow) == [0, 120]
  for x in [5.0, 115.0] { expect viewer.down(x, 31.0, 32.0).any(is_yellow) }

  // There's still nothing to saw.
  expect viewer.tab.is_disabled("Saw it off")
  for key in ["enter", "s"] { viewer.tab.press_in("Saw it off", key) }
  expect viewer.text(".mark") == "Boron alone: 240 mm"

  for target in ["Pause", "99.99%", css(".copper")] { viewer.tab.click(target) }
  expect viewer.text(".mark") == "Copper alone: nothing yet"
  viewer.look_after(200ms)
  expect drawn_cuts(viewer, is_green) == []
  viewer.tab.click(css(".copper"))
  expect viewer.text(".mark") == "Nothing is pure enough yet"
}

test "after three passes each impurity has its own bracket, and then the mark comes back"
    with Seeds = FixedSeeds {} {
  set_time_limit(10m)
  viewer = Viewer.at_a_new_slab()
  for _ in 0..3 { viewer.sweep() }
  viewer.tab.click("99.99%")
  viewer.look_after(200ms)
  (noted, noted_cuts) = (viewer.tab.screen(), drawn_cuts(viewer, is_white))
  expect viewer.text(".passes") == "3.0 passes"
  expect viewer.bracketed_length() < 20 and noted_cuts == labelled_cuts(viewer)

  viewer.tab.click(css(".copper"))
  viewer.look_after(200ms)
  expect 200 <= viewer.bracketed_length(alone: :copper) <= 212
  expect drawn_cuts(viewer, is_green) == [0, viewer.bracketed_length(alone: :copper) / 2]

  viewer.tab.click(css(".gallium"))
  viewer.look_after(200ms)
  expect 20 <= viewer.bracketed_length(alone: :gallium) <= 160
  expect drawn_cuts(viewer, is_pink) == labelled_cuts(viewer, alone: :gallium)

  viewer.tab.click(css(".boron"))
  viewer.look_after(200ms)
  expect 50 <= viewer.bracketed_length(alone: :boron) <= 130
  expect drawn_cuts(viewer, is_yellow) == labelled_cuts(viewer, alone: :boron)

  viewer.tab.click(css(".boron"))
  viewer.look_after(200ms)
  expect viewer.tab.screen() == noted and drawn_cuts(viewer, is_white) == noted_cuts
}

test "copper's bracket follows a pass, and carries over to a new slab" with Seeds = FixedSeeds {} {
  set_time_limit(5m)
  viewer = Viewer.at_a_new_slab()
  for target in ["1×", "99.9%", css(".copper"), "Send a ring"] { viewer.tab.click(target) }
  expect becomes_true(20s, () => viewer.text(".passes") == "0.5 passes")
  viewer.tab.click("Pause")
  expect viewer.text(".mark").starts_with("Copper alone: ")
  expect labelled_cuts(viewer, alone: :copper)[0] == 0
  expect viewer.bracketed_length(alone: :copper) > 100

  for label in ["1×", "New slab"] { viewer.tab.click(label) }
  wait(1s)
  expect viewer.tab.attribute(css(".copper"), "aria-pressed") == "true"
  expect viewer.text(".mark").starts_with("Copper alone: ")
  expect viewer.text(".mark").ends_with("nothing yet")
    or viewer.bracketed_length(alone: :copper) <= 20
}

test "no bracket hangs in the air while a slab is on its way" {
  set_time_limit(5m)
  viewer = Viewer()
  for target in [css(".boron"), "Pause", "New slab"] { viewer.tab.click(target) }
  viewer.look_after(200ms)
  expect viewer.text(".mark") == "" and drawn_cuts(viewer, is_yellow) == []
}

test "with time stopped in mid-pass, each name and purity gives just its piece, and moves no speck"
    with Seeds = FixedSeeds {} {
  set_time_limit(5m)
  viewer = Viewer()
  viewer.tab.click("4×")
  for kind in Kind.all {
    viewer.tab.click(css(".{kind.name}"))
    wait(2s)
  }

  viewer.tab.click("Pause")

  // Nobody presses the twin's names.
  var twin = World(usual_seed)
  for _ in 0..4 * 6 * 60 {
    autopilot.act(edit twin)
    twin.step(sliders())
  }

  expect not twin.furnace.slab.is_solid()
  for kind in Kind.all {
    viewer.tab.click(css(".{kind.name}"))
    for purity in Purity.all {
      viewer.tab.click(purity.title)
      twin.choose(purity)
      expect_same_piece_alone(viewer, twin, kind)
    }
  }

  for target in ["99.9%", css(".boron")] { viewer.tab.click(target) }
  twin.choose(:fair)
  expect_same_piece(viewer, twin)
}

test "with copper alone on view, the saw and the shelf still go by the mark"
    with Seeds = FixedSeeds {} {
  set_time_limit(5m)
  viewer = Viewer.at_a_new_slab()
  viewer.tab.click("99.9%")
  viewer.sweep()
  (marked, cuts) = (viewer.bracketed_length(), labelled_cuts(viewer))

  viewer.tab.click(css(".copper"))
  expect viewer.bracketed_length(alone: :copper) > marked
  expect viewer.text(".coach")
    == "With all three impurities, the piece is {marked} mm. That's what the saw would cut."

  // Copper is pressed again while the saw waits.
  for target in ["1×", "Saw it off", "Saw it off", css(".copper")] { viewer.tab.click(target) }
  expect becomes_true(10s, () => viewer.tab.is_disabled("New slab"))
  viewer.look_after(200ms)
  expect viewer.text(".mark") == "Keep {marked} mm" and drawn_cuts(viewer, is_white) == cuts

  wait(7s)
  expect viewer.text(".kept b") == "{marked} mm"
  expect viewer.text(".mark").starts_with("Copper alone: ")
}
