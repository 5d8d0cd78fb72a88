// The whole workshop, apart from how it looks. The page calls these methods.
import ./assay { Piece, Purity, is_best, longest_pure_piece }
import ./furnace { Furnace }
import ./melt { Melt }
import ./pools { moved_only_through_melt }
import ./rail { Rail }
import ./reading { Reading }
import ./settings { Settings }
import ./shelf { Kept, Shelf }

// Each slab goes through these in order. `steps` is the least time that one takes.
pub table Phase | steps: Int {
  loading       | 50
  refining      | 1
  cooling       | 90
  sawing        | 170
  shelving      | 130
}

pub type World {
  pub readonly furnace: Furnace,
  pub readonly rail: Rail,
  pub readonly purity: Purity,
  pub readonly mark: Piece?,
  pub readonly shelf: Shelf = Shelf(),
  pub readonly phase: Phase = :refining,
  melt: Melt? = none,
  steps_in_phase: Int = 0,
  seed: Int,
}
  // The mark is never out of date.
  claim is_best(@mark, @furnace.slab.specks, @purity)
  // A melt is followed from start to finish, and leaves nothing behind for the next.
  claim (@melt is none) == @furnace.slab.is_solid()
  // The saw never cuts into a melt, or a ring.
  claim if @phase is :sawing | :shelving { @furnace.slab.is_solid() and @mark is not none }
  claim if @phase is :sawing | :shelving { @rail.rings.is_empty() }
  // A saw that's waiting is never kept waiting by a ring in someone's hand.
  claim if @phase == :cooling {
    every ring in @rail.rings { not ring.is_held }
  }
  claim 0 <= @steps_in_phase <= @phase.steps
  // Nothing that a person does moves a speck or melts a cell, short of asking for a new slab.
  claim every pub method except [step, discard_slab] { identical(@furnace, old @furnace) }
  // The purity stays as it was chosen, even for the next slab, and no action touches the shelf.
  claim every pub method except [choose] { @purity == old @purity }
  claim every pub method except [step] { identical(@shelf, old @shelf) }
  // The saw only comes if it's asked for.
  claim every pub method except [saw] {
    if old @phase is :loading | :refining { @phase is :loading | :refining }
  }
  // Once the saw has started, nothing that a person does stops it or changes what it's cutting.
  claim every pub method except [step] {
    if old @phase is :sawing | :shelving { identical(self, World { ..old self, rail: @rail }) }
  }

// A ring is already on the slab, so that there's something to watch at once.
pub fn World.new(seed: Int) -> World {
  var rail = Rail()
  rail.grab(2)
  rail.let_go()
  furnace = Furnace(seed)
  World { furnace, rail, purity: :fine, mark: longest_pure_piece(furnace.slab.specks, :fine), seed }
}

// How far through its phase the world is, from 0.0 to 1.0.
pub fn World.progress(self) -> F32 { F32(@steps_in_phase) / F32(@phase.steps) }

// Until the saw starts, the slab can still be worked on.
pub fn World.takes_rings(self) -> Bool { @phase is :refining | :cooling }

pub fn World.is_cutting(self) -> Bool { @phase is :sawing | :shelving }

pub fn World.is_in_chucks(self) -> Bool { @phase is not :loading | :shelving }

pub fn World.can_send(self) -> Bool { @takes_rings() and @rail.can_send() }

pub fn World.can_saw(self) -> Bool { @phase == :refining and @mark is not none }

// The piece reaches the shelf in the next step.
pub spec fn World.is_done_with_slab(self) -> Bool {
  @phase == :shelving and @steps_in_phase + 1 >= Phase.shelving.steps
}

// A change of slab is always seen, since the new one is lowered into the chucks.
spec fn World.has_begun_loading(self) -> Bool {
  @phase == :loading and @steps_in_phase == 0 and @furnace.slab.is_solid() and @rail == Rail()
}

// ## What a person can do

// Taking a ring, or sending one, calls off a saw that's waiting.
pub fn World.grab(edit self, x: F32) {
  if not @takes_rings() { return }
  @begin(:refining)
  @rail.grab(x)
  if edit @melt is some(melt) { melt.note_rings(@rail) }
}

pub fn World.send_ring(edit self) {
  if not @can_send() { return }
  @rail.send()
  @begin(:refining)
}

pub fn World.pull(edit self, x: F32) { @rail.pull(x) }

pub fn World.let_go(edit self) { @rail.let_go() }

// A slider may be moved and put back between two steps, as it can while time is stopped.
pub fn World.note_settings(edit self, settings: Settings) {
  if edit @melt is some(melt) { melt.note_settings(settings) }
}

// The mark can't move once the saw is on it.
pub fn World.choose(edit self, purity: Purity) {
  claim @phase is :sawing | :shelving or @purity == purity

  if @is_cutting() { return }
  @purity = purity
  @mark = longest_pure_piece(@furnace.slab.specks, purity)
}

// The saw waits for the rings to finish, since a band that froze halfway would drop its whole load.
pub fn World.saw(edit self) {
  if not @can_saw() { return }
  @rail.let_go()
  @begin(:cooling)
}

pub fn World.discard_slab(edit self) {
  claim if old @takes_rings() { @has_begun_loading() } else { identical(self, old self) }

  if @takes_rings() { @load_slab() }
}

// ## Time passing

// A slab stays until its piece has been shelved. The step that ends a melt gives a reading.
pub fn World.step(edit self, settings: Settings) -> ignorable Reading? {
  claim (result is not none) == (not old @furnace.slab.is_solid() and @furnace.slab.is_solid())
  claim if result is some(reading) {
    reading.is_true_of(@furnace) and reading.length(@purity) == (@mark?.millimeters() else 0)
  }

  claim if old @is_done_with_slab() {
    @has_begun_loading()
  } else {
    moved_only_through_melt(old @furnace.slab, @furnace.slab.specks)
  }

  // The saw stays on one piece, and that piece reaches the shelf. No other ever does.
  claim if old @phase is :sawing | :shelving and not old @is_done_with_slab() {
    @phase is :sawing | :shelving and @mark == old @mark and identical(@furnace, old @furnace)
  }

  claim if old @is_done_with_slab() {
    @shelf.has_one_more_than(old @shelf)
      and @shelf.recent[0].is_cut_from(old @furnace.slab, old @mark, old @purity)
      and @shelf.recent[0].passes == old @furnace.passes()
  } else {
    identical(@shelf, old @shelf)
  }

  @steps_in_phase = min(@steps_in_phase + 1, @phase.steps)
  reading = if @takes_rings() { @refine(settings) } else { none }
  if @steps_in_phase < @phase.steps { return reading }

  match @phase {
    :loading => @begin(:refining)
    :refining => {}
    :cooling => if @is_still() {
      @begin(if @mark is none { :refining } else { :sawing })
    }
    :sawing => @begin(:shelving)
    :shelving => @keep_piece()
  }

  reading
}

fn World.refine(edit self, settings: Settings) -> Reading? {
  proved require @takes_rings()

  is_raw = @furnace.molten_steps == 0
  @rail.step(settings.speed_in_cells())
  @furnace.step(@rail.rings, settings.band_in_cells())
  @mark = longest_pure_piece(@furnace.slab.specks, @purity)
  if @furnace.slab.is_solid() { return Reading(@furnace, try @melt.take()) }

  var melt = @melt else Melt(settings, is_first: is_raw)
  melt.note_settings(settings)
  melt.note_rings(@rail)
  @melt = melt
  none
}

// The last ring has gone, and so has its glow.
pub fn World.is_still(self) -> Bool {
  claim if result { @rail.rings.is_empty() and @furnace.slab.is_solid() }

  @rail.rings.is_empty() and @furnace.slab.is_solid() and @furnace.heat.is_cold()
}

fn World.begin(edit self, phase: Phase) {
  proved require if phase is :sawing | :shelving {
    @furnace.slab.is_solid() and @mark is not none and @rail.rings.is_empty()
  }

  proved require if phase == :cooling {
    every ring in @rail.rings { not ring.is_held }
  }

  (@phase, @steps_in_phase) = (phase, 0)
}

fn World.keep_piece(edit self) {
  piece = @mark else panic("the saw only runs when there's a mark")
  @shelf.add(Kept.cut(@furnace.slab, piece, @purity, @furnace.passes()))
  @load_slab()
}

fn World.load_slab(edit self) {
  @begin(:loading)
  @seed = @seed +% 1
  @rail = Rail()
  @furnace = Furnace(@seed)
  @melt = none
  @mark = longest_pure_piece(@furnace.slab.specks, @purity)
}
