// How crowded each pool of melt is with each impurity. A pool is judged as a whole, since a few
// specks that meet in one cell don't make it full.
import ./cells { Column, cell_count, columns }
import ./impurity { Kind }
import ./slab { Slab }

// For each column, how many cells are molten, and how many specks of each kind are in those.
pub type Crowding { cells: List<Int>, specks: List<List<Int>> }

pub fn Crowding.new(slab: Slab) -> Crowding {
  var cells = List.filled(columns, 0), specks = List.filled(Kind.all.size, List.filled(columns, 0))
  for cell in 0..cell_count {
    if slab.molten[cell] { cells[cell % columns] += 1 }
  }

  for speck in slab.specks {
    if slab.is_molten_at(speck.place) { specks[Int(speck.kind)][speck.place.column()] += 1 }
  }

  Crowding { cells, specks }
}

// How many times thicker than in a raw slab a kind is, in the pool that reaches this column. Some
// of the column has to be molten.
pub fn Crowding.at(self, column: Column, kind: Kind) -> F32 {
  var from: Int = column, to: Int = column + 1
  while from > 0 and @cells[from - 1] > 0 { from -= 1 }
  while to < columns and @cells[to] > 0 { to += 1 }
  per_cell = F32(@specks[Int(kind)][from..to].sum()) / F32(@cells[from..to].sum())
  per_cell * F32(cell_count) / F32(kind.supply)
}
