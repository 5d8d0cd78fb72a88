import ./autopilot
import ./rail { Settings }
import ./world { World }

// The ticket's cases give the sliders in millimeters, and start at 12 mm/s and 24 mm.
fn sliders(motor: Int = 12, band: Int = 24) -> Settings {
  Settings { speed: F32(motor) / 2, band: F32(band) / 2 }
}

fn new_slab(seed: Int = 1) -> World {
  var world = World(seed)
  world.discard_slab()
  expect run_for(edit world, 1s) == []
  world
}

fn run_for(edit world: World, time: Duration, settings: Settings = sliders()) -> List<Reading> {
  var readings = List<Reading>()
  for _ in 0..time.ms() * 60 / 1000 {
    if world.step(settings) is some(reading) { readings.push(reading) }
  }

  readings
}

fn next_reading(edit world: World, settings: Settings = sliders()) -> Reading {
  for _ in 0..120 * 60 {
    if world.step(settings) is some(reading) { return reading }
  }

  panic("no melt ended in two minutes")
}

fn sweep(edit world: World, settings: Settings = sliders()) -> Reading {
  world.send_ring()
  next_reading(edit world, settings)
}

fn Reading.took(self, seconds: Tenths) -> Bool { (@bench_time - seconds).abs() <= 0.2 }

test "each ring that's sent alone gives one reading, whose lengths are the mark's" {
  set_time_limit(2m)
  var world = new_slab()
  first = sweep(edit world)
  expect first.passes == 1.0 and first.took(22.1)
  expect first.motor == :steady(12) and first.band == :steady(24) and not first.is_by_hand
  expect run_for(edit world, 10s) == []
  for purity in Purity.all {
    world.choose(purity)
    expect first.length(purity) == (world.mark?.millimeters() else 0)
  }

  second = sweep(edit world)
  expect second.passes == 2.0 and second.took(44.3)
  expect second.length(:fair) > second.length(:fine) > second.length(:superb) > 0
}

test "a reading counts each impurity in twelve slices of 20 mm" {
  set_time_limit(2m)
  var world = new_slab()
  reading = sweep(edit world)
  for kind in Kind.all {
    places = world.furnace.slab.specks
      .filter(speck => speck.kind == kind)
      .map(speck => F64(speck.place.x) / 128.0)
    for slice, count in reading.slices(kind) {
      expect count == places.count(mm => 20.0 * F64(slice) <= mm < 20.0 * F64(slice + 1))
    }
  }
}

test "a ring that's held in the middle for a second makes half a pass, by hand" {
  set_time_limit(2m)
  var world = new_slab()
  world.grab(60)
  expect run_for(edit world, 1s) == []
  world.let_go()
  reading = next_reading(edit world)
  expect reading.passes == 0.5 and reading.is_by_hand and reading.band == :steady(24)
  expect not sweep(edit world).is_by_hand
}

test "a slider that's moved and put back is mixed, for that melt alone" (is_stopped: Bool) {
  set_time_limit(2m)
  var world = new_slab()
  (moved, motor, band) = each(
    (sliders(band: 32), Dial.steady(12), Dial.mixed),
    (sliders(motor: 14), Dial.mixed, Dial.steady(24)),
  )
  world.send_ring()
  expect run_for(edit world, 11s) == []
  if is_stopped { world.note_settings(moved) } else { world.step(moved) }
  reading = next_reading(edit world)
  expect reading.motor == motor and reading.band == band

  next = sweep(edit world, sliders(motor: 28, band: 16))
  expect next.motor == :steady(28) and next.band == :steady(16)
}

test "a ring that's taken and let go between two steps of a melt was still held" {
  set_time_limit(2m)
  var world = new_slab()
  world.send_ring()
  expect run_for(edit world, 11s) == []
  world.grab(world.rail.rings[0].x)
  world.let_go()
  expect next_reading(edit world).is_by_hand
}

test "a slab that's thrown away in mid-melt gives no reading, and leaves nothing for the next" {
  set_time_limit(2m)
  var world = new_slab()
  world.grab(30)
  expect run_for(edit world, 3s) == []
  world.discard_slab()
  expect run_for(edit world, 2s) == []
  reading = sweep(edit world, sliders(motor: 18))
  expect reading.motor == :steady(18) and not reading.is_by_hand and reading.took(14.7)
}

test "the autopilot's ten passes are one melt, whose length is the one that reaches the shelf" {
  set_time_limit(3m)
  var world = new_slab(), readings = List<Reading>()
  while world.shelf.recent.is_empty() {
    autopilot.act(edit world)
    if world.step(sliders()) is some(reading) { readings.push(reading) }
  }

  [reading] = readings else panic("there should be one reading")
  expect reading.passes == 10.0 and reading.took(76.7)
  expect reading.length(:fine) == world.shelf.recent[0].piece.millimeters()
}
