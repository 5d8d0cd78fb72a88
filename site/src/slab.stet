// The slab: which cells are molten, and where each speck of impurity is. Other modules can only
// change it through these methods, so its rules hold whatever the heat and the currents do.
import random
import ./cells { Cell, Hop, Place, cell_count, columns, rows, steps_per_cell }
import ./impurity { Kind }
import ./pools { moved_only_through_melt }

pub data Speck { kind: Kind, place: Place }

pub type Slab { pub readonly molten: List<Bool>, pub readonly specks: List<Speck> }
  where molten.size == cell_count
  // No impurity is ever made, lost or turned into another.
  claim every kind: Kind { @specks.count(speck => speck.kind == kind) == kind.supply }

// A solid slab, with its impurities scattered all through it.
pub fn Slab.new(seed: Int) -> Slab {
  var rng = random.new(seed), specks = List<Speck>()
  scatter(edit specks, :copper, edit rng)
  scatter(edit specks, :gallium, edit rng)
  scatter(edit specks, :boron, edit rng)
  Slab { molten: List.filled(cell_count, false), specks }
}

fn scatter(edit specks: List<Speck>, kind: Kind, edit rng: random.Rng) {
  claim every other: Kind {
    specks.count(speck => speck.kind == other)
      == (old specks).count(speck => speck.kind == other)
        + (if other == kind { kind.supply } else { 0 })
  }

  for _ in 0..kind.supply {
    place = Place { x: rng.below(columns * steps_per_cell), y: rng.below(rows * steps_per_cell) }
    specks.push(Speck { kind, place })
  }
}

pub fn Slab.is_molten_at(self, place: Place) -> Bool { @molten[place.cell()] }

pub fn Slab.is_solid(self) -> Bool {
  claim result == every cell in 0..cell_count { not @molten[cell] }

  not @molten.has(true)
}

// Melting or freezing a cell moves nothing.
pub fn Slab.set_molten(edit self, cell: Cell, is_molten: Bool) {
  claim @molten == (old @molten).with_item_at(cell, is_molten)
  claim @specks == old @specks

  @molten[cell] = is_molten
}

// This is the only way to move a speck. It goes just if it both starts and lands in the melt.
pub fn Slab.move(edit self, id: Size, hop: Hop) {
  require id < @specks.size
  spec speck = (old @specks)[id]

  claim if speck.place.after(hop) is some(to) and @is_molten_at(speck.place) and @is_molten_at(to) {
    @specks == (old @specks).with_item_at(id, Speck { ..speck, place: to })
  } else {
    @specks == old @specks
  }

  claim @molten == old @molten
  claim moved_only_through_melt(old self, @specks)

  from = @specks[id].place
  landing = from.after(hop) else return
  if @is_molten_at(from) and @is_molten_at(landing) { @specks[id].place = landing }
}
