// The whole workshop, apart from how it looks. The page calls these methods.
import ./assay { Piece, Purity, is_best, longest_pure_piece }
import ./furnace { Furnace }
import ./rail { Rail, Settings }

pub type World {
  pub readonly furnace: Furnace,
  pub readonly rail: Rail,
  pub readonly purity: Purity,
  pub readonly mark: Piece?,
}
  // The mark is never out of date.
  claim is_best(@mark, @furnace.slab.specks, @purity)

// A ring is already on the slab, so that there's something to watch at once.
pub fn World.new(seed: Int) -> World {
  var rail = Rail()
  rail.grab(2)
  rail.let_go()
  furnace = Furnace(seed)
  World { furnace, rail, purity: :fine, mark: longest_pure_piece(furnace.slab.specks, :fine) }
}

pub fn World.grab(edit self, x: F32) { @rail.grab(x) }
pub fn World.pull(edit self, x: F32) { @rail.pull(x) }
pub fn World.let_go(edit self) { @rail.let_go() }

pub fn World.choose(edit self, purity: Purity) {
  @purity = purity
  @mark = longest_pure_piece(@furnace.slab.specks, purity)
}

pub fn World.step(edit self, settings: Settings) {
  @rail.step(settings.speed)
  @furnace.step(@rail.rings, settings.band)
  @mark = longest_pure_piece(@furnace.slab.specks, @purity)
}
