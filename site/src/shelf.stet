// The pieces that have been sawn off and kept.
import ./assay { Piece, Purity, is_pure }
import ./slab { Slab }

pub const slot_count = 5

// `specks` is how many impurities are in it, and `passes` is how often its slab was swept.
pub type Kept {
  pub readonly piece: Piece,
  pub readonly purity: Purity,
  pub readonly specks: Size,
  pub readonly passes: Int,
}
  // Nothing is ever kept that's less pure than its label says.
  claim @specks <= @purity.limit * (@piece.to - @piece.from)

// Its label gives this piece and this purity, and the number of the slab's specks that are in it.
pub spec fn Kept.is_cut_from(self, slab: Slab, piece: Piece?, purity: Purity) -> Bool {
  piece == @piece
    and @purity == purity
    and @specks == slab.specks.count(speck => @piece.from <= speck.place.column() < @piece.to)
}

pub fn Kept.cut(slab: Slab, piece: Piece, purity: Purity, passes: Int) -> Kept {
  proved require is_pure(slab.specks, piece.from, piece.to, purity)
  claim result.is_cut_from(slab, piece, purity) and result.passes == passes

  Kept { piece, purity, specks: slab.specks.count(speck => piece.holds(speck)), passes }
}

// `recent` has the newest first. `records` has the most millimeters ever kept at each purity.
pub type Shelf { pub readonly recent: List<Kept> = [], records: Map<Purity, Int> = Map() }
  claim @recent.size <= slot_count

pub fn Shelf.new() -> Shelf { Shelf {} }

// The newest piece is in front, and the others have moved along. Only a full shelf loses one.
pub spec fn Shelf.has_one_more_than(self, before: Shelf) -> Bool {
  @recent.size == min(before.recent.size + 1, slot_count)
    and every slot in 1..@recent.size { @recent[slot] == before.recent[slot - 1] }
}

pub fn Shelf.record(self, purity: Purity) -> Int? { @records.get(purity) }

pub fn Shelf.add(edit self, kept: Kept) {
  claim @recent.first() == kept and @has_one_more_than(old self)
  claim every purity: Purity {
    @record(purity)
      == if purity == kept.purity {
        some(max((old self).record(purity) else 0, kept.piece.millimeters()))
      } else {
        (old self).record(purity)
      }
  }

  @records[kept.purity] = max(@record(kept.purity) else 0, kept.piece.millimeters())
  @recent.insert(0, kept)
  @recent.truncate(slot_count)
}
