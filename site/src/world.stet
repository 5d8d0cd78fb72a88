// The whole workshop, apart from how it looks. The page calls these methods.
import ./furnace { Furnace }
import ./rail { Rail, Settings }

pub type World { pub readonly furnace: Furnace, pub readonly rail: Rail }

// A ring is already on the slab, so that there's something to watch at once.
pub fn World.new(seed: Int) -> World {
  var rail = Rail()
  rail.grab(2)
  rail.let_go()
  World { furnace: Furnace(seed), rail }
}

pub fn World.grab(edit self, x: F32) { @rail.grab(x) }
pub fn World.pull(edit self, x: F32) { @rail.pull(x) }
pub fn World.let_go(edit self) { @rail.let_go() }

pub fn World.step(edit self, settings: Settings) {
  @rail.step(settings.speed)
  @furnace.step(@rail.rings, settings.band)
}
