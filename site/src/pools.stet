// What it means for impurities to move only through molten cells. These definitions are only for
// proofs, and never run.
import ./cells { Column, Place, cell_count, columns }
import ./slab { Slab, Speck }

// A set of cells is sealed if no two molten neighbors are on opposite sides of its border.
pub spec fn is_sealed(inside: [Bool], molten: [Bool]) -> Bool {
  inside.size == cell_count and molten.size == cell_count and every a in 0..cell_count {
    every b in 0..cell_count {
      if molten[a] and molten[b] and are_neighbors(a, b) { inside[a] == inside[b] }
    }
  }
}

pub spec fn are_neighbors(a: Int, b: Int) -> Bool {
  (a % columns - b % columns).abs() + (a / columns - b / columns).abs() == 1
}

// There's a path of molten cells between two places just if no sealed border runs between them.
pub spec fn are_in_one_pool(a: Place, b: Place, molten: [Bool]) -> Bool {
  every inside: List<Bool> {
    if is_sealed(inside, molten) { inside[a.cell()] == inside[b.cell()] }
  }
}

// Each speck is still of its kind. One in a solid cell hasn't moved at all, and one in the melt is
// still in the same pool.
pub spec fn moved_only_through_melt(before: Slab, after: [Speck]) -> Bool {
  after.size == before.specks.size and every id, speck in before.specks {
    after[id].kind == speck.kind
      and (before.molten[speck.place.cell()] or after[id].place == speck.place)
      and are_in_one_pool(speck.place, after[id].place, before.molten)
  }
}

// ## What that rules out
// These say it in other words, so they'd fail if the definitions above let too much through.

pub proof fn no_speck_enters_the_crystal(before: Slab, after: [Speck], id: Size) {
  require moved_only_through_melt(before, after), id < after.size
  claim after[id] == before.specks[id] or before.molten[after[id].place.cell()]
}

// So two bands never trade specks, however thin the crystal between them is.
pub proof fn no_speck_passes_a_solid_column(before: Slab, after: [Speck], id: Size, wall: Column) {
  require moved_only_through_melt(before, after), id < after.size
  require every cell in 0..cell_count {
    if cell % columns == wall { not before.molten[cell] }
  }

  claim (after[id].place.column() < wall) == (before.specks[id].place.column() < wall)

  spec left = range_list(0, cell_count).map(cell => cell % columns < wall)
  prove is_sealed(left, before.molten)
}
