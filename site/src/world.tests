const calm = Settings { speed: 6, band: 12 }

fn World.run_for(edit self, seconds: Int, settings: Settings = calm) {
  for _ in 0..seconds * 60 { @step(settings) }
}

test "the mark appears as the slab is swept, and follows the chosen purity at once" {
  var world = World(1)
  world.choose(:fair)
  expect world.mark is none
  world.run_for(8, settings: Settings { ..calm, speed: 3 })
  fair = world.mark?.length() else 0
  world.choose(:superb)
  expect fair > 10 and (world.mark?.length() else 0) < 5
}

// One slow ring has gone far enough to leave a piece at the lowest purity.
fn with_a_mark() -> World {
  var world = World(1)
  world.choose(:fair)
  world.run_for(8, settings: Settings { ..calm, speed: 3 })
  world
}

fn World.run_until(edit self, phase: Phase) {
  for _ in 0..120 * 60 {
    if @phase == phase { return }
    @step(calm)
  }

  panic("it never got to {phase.name}")
}

test "there's nothing to saw off a raw slab" {
  var world = World(1)
  world.saw()
  expect world.phase == :refining
}

test "the saw waits for the ring, shelves the marked piece, and makes way for another slab" {
  var world = with_a_mark()
  world.saw()
  world.run_for(5)
  expect world.phase == :cooling
  world.run_until(:sawing)
  expect world.rail.rings.is_empty()

  marked = world.mark
  world.run_until(:refining)
  [kept] = world.shelf.recent else panic("one piece should be kept")
  expect marked == kept.piece and kept.purity == :fair and kept.passes == 1
  expect world.furnace.passes() == 0 and world.mark is none
  expect world.furnace.slab.specks != World(1).furnace.slab.specks
}

test "each of several slabs is cut at the purity that was chosen last, and shelved with its count" {
  set_time_limit(2m)
  var world = World(7), labels = List<(Piece?, Purity, Int, Int)>()
  for (passes, purity) in [(4, Purity.superb), (2, Purity.fair), (3, Purity.fine)] {
    world.choose(:fair)
    while world.rail.started < passes or not world.can_saw() {
      if world.rail.started < passes and world.rail.head_start() > 36 { world.send_ring() }
      world.step(calm)
    }

    world.saw()
    world.choose(purity)
    world.run_until(:sawing)
    piece = world.mark else panic("the saw has no mark")
    specks = world.furnace.slab.specks.count(speck => piece.holds(speck))
    expect specks > 0
    labels.insert(0, (world.mark, purity, specks, passes))
    world.run_until(:refining)
    expect world.shelf.recent.map(
      kept => (some(kept.piece), kept.purity, Int(kept.specks), kept.passes)
    ) == labels
  }
}

test "the saw gives up if nothing is marked by the time that the rings have finished" {
  var world = with_a_mark()
  world.saw()
  world.choose(:superb)
  world.run_for(15, settings: Settings { ..calm, speed: 20 })
  expect world.mark is none and world.phase == :refining
  expect world.furnace.passes() == 1 and world.shelf.recent.is_empty()
}

test "a new ring calls off a saw that's waiting" (is_by_hand: Bool) {
  var world = with_a_mark()
  world.saw()
  if is_by_hand { world.grab(80) } else { world.send_ring() }
  expect world.phase == :refining and world.rail.rings.size == 2
}

test "a ring that there's no room for doesn't call off the saw" {
  var world = with_a_mark()
  world.send_ring()
  world.saw()
  world.send_ring()
  expect world.rail.rings.size == 2 and world.phase == :cooling
}

test "a saw that's called off leaves none of its progress behind" (is_by_hand: Bool) {
  var world = with_a_mark()
  world.saw()
  world.run_for(1)
  if is_by_hand { world.grab(80) } else { world.send_ring() }
  expect 0 <= world.progress() <= 1
}

test "nothing can disturb a cut" {
  var world = with_a_mark()
  world.saw()
  world.run_until(each(Phase.sawing, Phase.shelving))
  before = world
  world.grab(50)
  world.send_ring()
  world.choose(:superb)
  world.discard_slab()
  world.saw()
  expect world == before
}

test "a discarded slab takes its rings with it, and leaves nothing on the shelf" {
  var world = with_a_mark()
  world.discard_slab()
  world.run_for(1)
  expect world.phase == :refining and world.mark is none
  expect world.rail.rings.is_empty() and world.shelf.recent.is_empty()
}

test "the help's challenge can be met, by many rings at the fastest green speed" {
  set_time_limit(3m)
  var world = World(1)
  world.choose(:superb)
  world.discard_slab()
  while world.rail.started < 15 or not world.is_still() {
    if world.rail.started < 15 and world.rail.head_start() > 24 { world.send_ring() }
    world.step(Settings { speed: 9, band: 10 })
  }

  expect (world.mark?.millimeters() else 0) >= 160 and world.furnace.bench_time() < 60.0
}

test "given time, many narrow bands leave 160 mm at 99.99% too" {
  set_time_limit(3m)
  var world = World(1)
  world.choose(:superb)
  while world.rail.started < 24 or not world.is_still() {
    if world.rail.started < 24 and world.rail.head_start() > 28 { world.send_ring() }
    world.step(Settings { speed: 6, band: 8 })
  }

  expect (world.mark?.millimeters() else 0) >= 160
}

test "bench time runs only while something is molten, is rounded down, and is each slab's own" {
  var world = World(1)
  while world.furnace.slab.is_solid() { world.step(calm) }
  for _ in 1..65 { world.step(calm) }
  expect world.furnace.bench_time() == 1.0
  world.step(calm)
  expect world.furnace.bench_time() == 1.1

  while not world.furnace.slab.is_solid() { world.step(calm) }
  frozen_at = world.furnace.bench_time()
  world.run_for(3)
  expect world.furnace.bench_time() == frozen_at
  world.discard_slab()
  expect world.furnace.bench_time() == 0.0
}

test "a sweep that misses the left end counts for 0.9 of a pass" {
  var world = World(1)
  world.discard_slab()
  world.run_for(1)
  world.grab(6)
  world.let_go()
  world.run_for(25)
  expect world.furnace.passes() == 0 and world.furnace.passes_in_tenths() == 0.9
}
