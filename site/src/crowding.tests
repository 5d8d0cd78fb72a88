import ./cells { cell_at, rows }

fn melt(edit slab: Slab, from: Column, to: Int) {
  for column in from..to {
    for row in 0..rows { slab.set_molten(cell_at(column, row), true) }
  }
}

test "a pool's crowding is the same all across it, and counts only its own specks of that kind" {
  var slab = Slab(1)
  melt(edit slab, 0, 12)
  melt(edit slab, 13, 19)
  melt(edit slab, 108, columns)
  (from, to) = each((0, 12), (13, 19), (108, 120))
  for kind in Kind.all {
    count = slab.specks.count(speck => speck.kind == kind and from <= speck.place.column() < to)
    raw_share = F32(kind.supply * (to - from)) / 120
    for column in from..to {
      expect Crowding(slab).at(column, kind).is_near(F32(count) / raw_share, 0.001)
    }
  }
}
