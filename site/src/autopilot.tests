import random
import test_tabs { becomes_true, css, wait }
import ./settings { Settings }
import ./testing/readings { read_notebook }
import ./testing/viewer { Viewer }
import ./testing/worlds { run_for, run_until, sliders, world_at_a_new_slab }

// Lets the autopilot work until it starts on its second slab.
fn after_one_slab(edit world: World, motor: Int) {
  for _ in 0..120 * 60 {
    act(edit world)
    world.step(sliders(motor))
    if world.phase == :loading { return }
  }

  panic("the first slab took over two minutes")
}

// Lets the autopilot work until it's ready to saw the slab or throw it away.
fn rings_sent(edit world: World, settings: Settings = sliders()) -> Int {
  var sent = 0
  while not (world.is_still() and world.furnace.passes() >= 10) {
    before = world.rail.rings.size
    act(edit world)
    sent += world.rail.rings.size - before
    world.step(settings)
  }

  var next = copy world
  act(edit next)
  expect next.phase != :refining
  sent
}

test "left alone, it sweeps ten times and keeps over half of the slab" {
  set_time_limit(2m)
  var world = World(1)
  after_one_slab(edit world, motor: 12)
  [kept] = world.shelf.recent else panic("one piece should be kept")
  expect kept.passes == 10 and 120 < kept.piece.millimeters() < 200
}

test "it gives up on a slab that has nothing worth keeping" {
  set_time_limit(2m)
  var world = World(1)
  world.choose(:superb)
  after_one_slab(edit world, motor: 40)
  expect world.shelf.recent.is_empty()
}

test "rings that a person closed near the far end don't count as sweeps" {
  set_time_limit(3m)
  var world = World(1)
  for _ in 0..each(3, 9) {
    world.grab(110)
    world.let_go()
    run_for(edit world, 2s, sliders(motor: 18))
  }

  after_one_slab(edit world, motor: 18)
  expect world.shelf.recent.map(kept => kept.passes) == [10]
}

test "it sends just ten rings along a new slab, however fast or wide they are" {
  set_time_limit(5m)
  settings = sliders(motor: each(18, 40), band: each(16, 40))
  var world = world_at_a_new_slab()
  expect rings_sent(edit world, settings) == 10 and world.furnace.passes() == 10
}

test "it counts the passes that were made with one ring, which was never let go" {
  set_time_limit(3m)
  (mine, rings, total) = each((5, 5, 10), (11, 0, 11))
  var world = world_at_a_new_slab()
  world.grab(-10)
  for pass in 0..mine {
    world.pull(if pass % 2 == 0 { 130 } else { -10 })
    run_for(edit world, 8s)
  }

  expect world.furnace.passes_in_tenths().units == 10 * mine
  world.let_go()
  expect rings_sent(edit world) == rings
  expect world.furnace.passes_in_tenths().units == 10 * total
}

test "after half a pass of mine, it ends at ten and a half" {
  set_time_limit(2m)
  var world = world_at_a_new_slab()
  world.grab(60)
  run_for(edit world, 1s)
  world.let_go()
  run_until(edit world, it => it.is_still())
  expect world.furnace.passes_in_tenths() == 0.5
  expect rings_sent(edit world) == 10
  expect world.furnace.passes_in_tenths() == 10.5
}

// The autopilot may be turned on while rings are anywhere on the slab. A second world, in which
// they're left to finish, says how many passes were the person's.
test "however a person's passes were made, it sends just the rings needed to reach ten" {
  set_time_limit(10m)
  var rng = random.new(each(0..24))
  settings = sliders(motor: 10 + 2 * rng.below(16), band: 16 + 2 * rng.below(13))
  var world = if rng.below(2) == 0 { World(1) } else { world_at_a_new_slab() }
  for _ in 0..rng.below(12) {
    match rng.below(4) {
      0 => world.send_ring()
      1 => world.let_go()
      2 => world.grab(F32(rng.below(145) - 12))
      else => {
        world.grab(-12)
        for pass in 0..rng.below(6) {
          world.pull(if pass % 2 == 0 { 132 } else { -12 })
          run_for(edit world, 6s, settings)
        }
      }
    }

    for _ in 0..rng.below(4) * rng.below(60) { world.step(settings) }
  }

  world.let_go()
  var left_alone = copy world
  run_until(edit left_alone, it => it.is_still(), settings)
  mine = left_alone.furnace.passes()
  expect rings_sent(edit world, settings) == max(10 - mine, 0)
  expect world.furnace.passes() == max(mine, 10)
}

// ## On the page

test "the autopilot writes one reading by the time that it saws, with its piece's length"
    with test_tabs {
  set_time_limit(10m)
  viewer = Viewer.at_a_new_slab()
  viewer.tab.click("Autopilot")
  wait(20s)
  expect becomes_true(5s, () => viewer.text(".kept b") != "")
  [row] = read_notebook(viewer.tab) else panic("there should be one reading")
  expect row.slab == "Slab 1" and row.passes == "10.0" and row.bench_time == "76.7 s"
  expect row.length(:fine) == viewer.text(".kept b")
  expect row.run_by == "Autopilot" and row.k == "No k: more than one ring swept the slab"

  viewer.tab.reload()
  wait(100ms)
  expect read_notebook(viewer.tab) == [row]
  expect viewer.tab.is_visible("The pieces that you keep go on this shelf")
}

test "the autopilot makes up the rest of the ten passes after five with one ring" with test_tabs {
  set_time_limit(10m)
  viewer = Viewer.at_a_new_slab()
  viewer.press_at(-10.0)
  for x in [130.0, -10.0, 130.0, -10.0, 130.0] {
    viewer.point_at(x)
    wait(2s)
  }

  expect viewer.text(".passes") == "5.0 passes"
  viewer.tab.pointer_up()
  viewer.tab.click("Autopilot")
  wait(12s)
  expect becomes_true(5s, () => viewer.text(".kept div") == "99.97% in 10 passes")
  expect read_notebook(viewer.tab)[0].passes == "10.0"
}

test "the autopilot saws the mark while copper is alone on view, and leaves it alone"
    with test_tabs {
  set_time_limit(10m)
  viewer = Viewer.at_a_new_slab()
  for target in [css(".copper"), "Autopilot"] { viewer.tab.click(target) }
  wait(20s)
  expect becomes_true(5s, () => viewer.text(".kept b") != "")
  [reading] = read_notebook(viewer.tab) else panic("there should be one reading")
  expect reading.passes == "10.0" and reading.bench_time == "76.7 s"
  expect reading.length(:fine) == viewer.text(".kept b")
  wait(500ms)
  expect viewer.text(".mark").starts_with("Copper alone: ")
}
