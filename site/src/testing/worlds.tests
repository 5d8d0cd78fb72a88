// Helpers for the tests that run a world without the page.
import ../reading { Reading }
import ../settings { Settings }
import ../world { World }

// The page starts at these defaults.
pub fn sliders(motor: Int = 12, band: Int = 24) -> Settings { Settings { motor, band } }

// A raw slab with no ring is in the chucks. `World(seed)` has the ring that the page opens with.
pub fn world_at_a_new_slab() -> World {
  var world = World(1)
  world.discard_slab()
  expect run_for(edit world, 1s) == [] and world.phase == :refining
  world
}

// These two give the readings that were taken meanwhile.
pub fn run_for(
  edit world: World,
  time: Duration,
  settings: Settings = sliders(),
) -> ignorable List<Reading> {
  var readings = List<Reading>()
  for _ in 0..time.ms() * 60 / 1000 {
    if world.step(settings) is some(reading) { readings.push(reading) }
  }

  readings
}

pub fn run_until(
  edit world: World,
  is_done: fn(World) -> Bool,
  settings: Settings = sliders(),
) -> ignorable List<Reading> {
  var readings = List<Reading>()
  for _ in 0..120 * 60 {
    if is_done(world) { return readings }
    if world.step(settings) is some(reading) { readings.push(reading) }
  }

  panic("it wasn't done in two minutes")
}
