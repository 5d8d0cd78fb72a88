import test_tabs { becomes_true }
import ./testing/viewer { Viewer }
import ./testing/worlds { run_for, run_until, sliders }

// Time is running, and all three impurities are on view.
fn usual_advice(world: World) -> Text { advice(world, spotlight: none, is_paused: false) }

fn advice_after_pulling_to(x: F32) -> Text {
  var world = World(1)
  world.grab(60)
  world.pull(x)
  run_for(edit world, 250ms)
  usual_advice(world)
}

test "the coach tells a gentle drag from a hurried one, and from one that goes backward" {
  expect usual_advice(World(1)).starts_with("Press on the slab")
  expect advice_after_pulling_to(62).starts_with("Ease it")
  expect advice_after_pulling_to(100).starts_with("Too fast!")
  expect advice_after_pulling_to(58).starts_with("A band that goes backward")
}

test "a fast motor's ring isn't called hurried while a held one keeps it still" {
  var world = World(1)
  world.grab(30)
  run_for(edit world, 3s, sliders(motor: 40))
  expect world.rail.rings.size == 2 and usual_advice(world).starts_with("Ease it")
}

test "the coach doesn't say that the saw is waiting for a band on a cold slab" {
  var world = World(1)
  world.choose(:fair)
  run_until(edit world, it => it.is_still(), sliders(motor: 18))
  world.saw()
  expect world.phase == :cooling and not usual_advice(world).contains("band")
}

test "all through the saw's wait, the coach speaks of a band just while there's a ring or a melt" {
  set_time_limit(2m)
  settings = sliders(motor: 18, band: each(16, 40))
  var world = World(1)
  world.choose(:fair)
  run_for(edit world, each(8s, 14s, 18s), settings)
  world.saw()
  expect world.phase == :cooling
  while world.phase != :shelving {
    has_band = not world.rail.rings.is_empty() or world.furnace.slab.molten.has(true)
    expect usual_advice(world).contains("band") == has_band
    world.step(settings)
  }
}

test "the coach has a new lesson every two passes, and then says that the saw is getting ready"
    with test_tabs {
  set_time_limit(10m)
  viewer = Viewer.at_a_new_slab()
  viewer.tab.click("Autopilot")
  for (passes, opening) in [
    ("0.0", "Press on the slab"),
    ("1.0", "As the band refreezes"),
    ("3.0", "Boron prefers the solid"),
    ("5.0", "A crowded melt"),
    ("7.0", "The clearest crystal"),
    ("9.0", "Each pass now gains less"),
    ("10.0", "Saw off the marked piece"),
    ("10.0", "The saw is getting ready."),
    ("10.0", "That's the longest piece"),
  ] {
    line = viewer.text(".coach")
    expect line.starts_with(opening) and viewer.text(".passes") == "{passes} passes"
    expect becomes_true(10s, () => viewer.text(".coach") != line)
  }
}
