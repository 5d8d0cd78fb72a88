import ./testing/worlds { run_for, run_until, sliders, world_at_a_new_slab }

test "the mark appears as the slab is swept, and follows the chosen purity at once" {
  var world = World(1)
  world.choose(:fair)
  expect world.mark is none
  run_for(edit world, 8s, sliders(motor: 6))
  fair = world.mark?.length() else 0
  world.choose(:superb)
  expect fair > 10 and (world.mark?.length() else 0) < 5
}

// One slow ring has gone far enough to leave a piece at the lowest purity.
fn with_a_mark() -> World {
  var world = World(1)
  world.choose(:fair)
  run_for(edit world, 8s, sliders(motor: 6))
  world
}

// Sends rings this many cells apart. Any that are on the rail already count toward the total.
fn send_rings(edit world: World, total: Int, gap: F32, settings: Settings = sliders()) {
  var sent: Int = world.rail.rings.size
  while sent < total {
    if world.can_send() and world.rail.head_start() > gap {
      world.send_ring()
      sent += 1
    }

    world.step(settings)
  }
}

test "there's nothing to saw off a raw slab" {
  var world = World(1)
  world.saw()
  expect world.phase == :refining
}

test "the saw waits for the ring, shelves the marked piece, and makes way for another slab" {
  var world = with_a_mark()
  world.saw()
  run_for(edit world, 5s)
  expect world.phase == :cooling
  run_until(edit world, it => it.phase == :sawing)
  expect world.rail.rings.is_empty()

  marked = world.mark
  run_until(edit world, it => it.phase == :refining)
  [kept] = world.shelf.recent else panic("one piece should be kept")
  expect marked == kept.piece and kept.purity == :fair and kept.passes == 1
  expect world.furnace.passes() == 0 and world.mark is none
  expect world.furnace.slab.specks != World(1).furnace.slab.specks
}

test "each of several slabs is cut at the purity that was chosen last, and shelved with its count" {
  set_time_limit(2m)
  var world = World(7), labels = List<(Piece?, Purity, Int, Int)>()
  for (passes, purity) in [(4, Purity.superb), (2, Purity.fair), (3, Purity.fine)] {
    world.choose(:fair)
    send_rings(edit world, passes, gap: 36)
    run_until(edit world, it => it.can_saw())
    world.saw()
    world.choose(purity)
    run_until(edit world, it => it.phase == :sawing)
    piece = world.mark else panic("the saw has no mark")
    specks = world.furnace.slab.specks.count(speck => piece.holds(speck))
    expect specks > 0
    labels.insert(0, (world.mark, purity, specks, passes))
    run_until(edit world, it => it.phase == :refining)
    expect world.shelf.recent.map(
      kept => (some(kept.piece), kept.purity, Int(kept.specks), kept.passes)
    ) == labels
  }
}

test "the saw gives up if nothing is marked by the time that the rings have finished" {
  var world = with_a_mark()
  world.saw()
  world.choose(:superb)
  run_for(edit world, 15s, sliders(motor: 40))
  expect world.mark is none and world.phase == :refining
  expect world.furnace.passes() == 1 and world.shelf.recent.is_empty()
}

test "a new ring calls off a saw that's waiting" (is_by_hand: Bool) {
  var world = with_a_mark()
  world.saw()
  if is_by_hand { world.grab(80) } else { world.send_ring() }
  expect world.phase == :refining and world.rail.rings.size == 2
}

test "a ring that there's no room for doesn't call off the saw" {
  var world = with_a_mark()
  world.send_ring()
  world.saw()
  world.send_ring()
  expect world.rail.rings.size == 2 and world.phase == :cooling
}

test "a saw that's called off leaves none of its progress behind" (is_by_hand: Bool) {
  var world = with_a_mark()
  world.saw()
  run_for(edit world, 1s)
  if is_by_hand { world.grab(80) } else { world.send_ring() }
  expect 0 <= world.progress() <= 1
}

test "nothing can disturb a cut" {
  var world = with_a_mark()
  world.saw()
  phase = each(Phase.sawing, Phase.shelving)
  run_until(edit world, it => it.phase == phase)
  before = world
  world.grab(50)
  world.send_ring()
  world.choose(:superb)
  world.discard_slab()
  world.saw()
  expect world == before
}

test "a discarded slab takes its rings with it, and leaves nothing on the shelf" {
  var world = with_a_mark()
  world.discard_slab()
  run_for(edit world, 1s)
  expect world.phase == :refining and world.mark is none
  expect world.rail.rings.is_empty() and world.shelf.recent.is_empty()
}

test "the help's challenge can be met, by many rings at the fastest green speed" {
  set_time_limit(3m)
  var world = world_at_a_new_slab()
  world.choose(:superb)
  settings = sliders(motor: 18, band: 20)
  send_rings(edit world, 15, gap: 24, settings: settings)
  run_until(edit world, it => it.is_still(), settings)
  expect (world.mark?.millimeters() else 0) >= 160 and world.furnace.bench_time() < 60.0
}

test "given time, many narrow bands leave 160 mm at 99.99% too" {
  set_time_limit(3m)
  var world = World(1)
  world.choose(:superb)
  settings = sliders(band: 16)
  send_rings(edit world, 24, gap: 28, settings: settings)
  run_until(edit world, it => it.is_still(), settings)
  expect (world.mark?.millimeters() else 0) >= 160
}

test "bench time runs only while something is molten, is rounded down, and is each slab's own" {
  var world = World(1)
  run_until(edit world, it => not it.furnace.slab.is_solid())
  for _ in 1..65 { world.step(sliders()) }
  expect world.furnace.bench_time() == 1.0
  world.step(sliders())
  expect world.furnace.bench_time() == 1.1

  run_until(edit world, it => it.furnace.slab.is_solid())
  frozen_at = world.furnace.bench_time()
  run_for(edit world, 3s)
  expect world.furnace.bench_time() == frozen_at
  world.discard_slab()
  expect world.furnace.bench_time() == 0.0
}

test "a sweep that misses the left end counts for 0.9 of a pass" {
  var world = world_at_a_new_slab()
  world.grab(6)
  world.let_go()
  run_for(edit world, 25s)
  expect world.furnace.passes() == 0 and world.furnace.passes_in_tenths() == 0.9
}
