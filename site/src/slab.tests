test "a new slab is solid, and each half has about half of every impurity" {
  slab = Slab(1)
  expect slab.is_solid()
  for kind in Kind.all {
    on_left = slab.specks.count(speck => speck.kind == kind and speck.place.column() < columns / 2)
    expect kind.supply * 4 / 10 < on_left < kind.supply * 6 / 10
  }
}

// The picture's dots keep their kinds from one slab to the next, so it relies on this order.
test "every slab lists 2,000 specks of copper, then 1,600 of gallium and 300 of boron" (seed: Int) {
  expect Slab(seed).specks.map(speck => speck.kind)
    == List.filled(2000, Kind.copper)
      + List.filled(1600, Kind.gallium)
      + List.filled(300, Kind.boron)
}

test "a speck moves only from melt to melt" (starts_molten: Bool, lands_molten: Bool) {
  var slab = Slab(1)
  id = slab.specks.find_where(speck => speck.place.column() == 50) else panic("an empty column")
  from = slab.specks[id].place
  slab.set_molten(from.cell(), starts_molten)
  slab.set_molten(from.cell() + 1, lands_molten)
  slab.move(id, :along(steps_per_cell))
  expect slab.specks[id].place.column() == (if starts_molten and lands_molten { 51 } else { 50 })
}

test "a speck stops at the edges of a slab that's all molten" {
  var slab = Slab(1)
  for cell in 0..cell_count { slab.set_molten(cell, true) }
  for _ in 0..200 {
    slab.move(0, :along(steps_per_cell))
    slab.move(0, :down(-steps_per_cell))
  }

  expect slab.specks[0].place.cell() == columns - 1
}
