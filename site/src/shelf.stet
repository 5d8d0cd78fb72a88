// The pieces that have been sawn off and kept.
import ./assay { Piece, Purity, is_pure }
import ./slab { Slab }

pub const slot_count = 5

// `specks` is how many impurities are in it, and `passes` is how often its slab was swept.
pub type Kept {
  pub readonly piece: Piece,
  pub readonly purity: Purity,
  pub readonly specks: Size,
  pub readonly passes: Int,
}
  // Nothing is ever kept that's less pure than its label says.
  claim @specks <= @purity.limit * (@piece.to - @piece.from)

pub fn Kept.cut(slab: Slab, piece: Piece, purity: Purity, passes: Int) -> Kept {
  proved require is_pure(slab.specks, piece.from, piece.to, purity)

  Kept { piece, purity, specks: slab.specks.count(speck => piece.holds(speck)), passes }
}

// `recent` has the newest first. `records` has the most millimeters ever kept at each purity.
pub type Shelf { pub readonly recent: List<Kept> = [], records: Map<Purity, Int> = Map() }

pub fn Shelf.new() -> Shelf { Shelf {} }

pub fn Shelf.record(self, purity: Purity) -> Int? { @records.get(purity) }

pub fn Shelf.add(edit self, kept: Kept) {
  claim @recent.first() == kept

  @records[kept.purity] = max(@record(kept.purity) else 0, kept.piece.millimeters())
  @recent.insert(0, kept)
  @recent.truncate(slot_count)
}
