// The page's state: the world, and what the person has chosen.
import ./assay { Purity }
import ./rail { Settings }
import ./world { World }

pub var world = World(Random.below(1_000_000))
pub var settings = Settings { speed: 6, band: 12 }

pub fn step() { @world.step(@settings) }

pub fn grab(x: F32) { @world.grab(x) }
pub fn pull(x: F32) { @world.pull(x) }
pub fn let_go() { @world.let_go() }
pub fn choose(purity: Purity) { @world.choose(purity) }
pub fn send_ring() { @world.send_ring() }
pub fn saw() { @world.saw() }
pub fn discard_slab() { @world.discard_slab() }
