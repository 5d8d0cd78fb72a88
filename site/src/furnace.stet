// A slab and its heat. Each step stirs the melt, and then melts what's hot and freezes what's cold.
import ./cells { cell_count }
import ./currents
import ./dice { Dice }
import ./freezing
import ./heat { Heat, melting_point }
import ./pools { moved_only_through_melt }
import ./rail { Ring }
import ./slab { Slab }
import ./tempo { step_seconds, steps_per_second }

// Passes and seconds are both given in tenths, rounded down.
pub type Tenths = Decimal(1)

// `freezes` says how many times each cell has refrozen, and `molten_steps` how many steps have left
// any of them molten.
pub type Furnace {
  pub readonly slab: Slab,
  pub readonly heat: Heat,
  pub readonly freezes: List<u32>,
  pub readonly molten_steps: Size = 0,
  dice: Dice,
  steps: u32 = 0,
} where freezes.size == cell_count
  // A cell counts as molten just if it's hot enough, which is what the picture shows.
  claim every cell in 0..cell_count {
    @slab.molten[cell] == (@heat.temperatures[cell] >= melting_point)
  }
  claim every method { moved_only_through_melt(old @slab, @slab.specks) }

pub fn Furnace.new(seed: Int) -> Furnace {
  Furnace {
    slab: Slab(seed),
    heat: Heat(),
    freezes: List.filled(cell_count, u32(0)),
    dice: Dice(seed),
  }
}

// A pass is one whole slab's worth of refreezing, however the rings shared it.
pub fn Furnace.passes(self) -> Int { @freezes.sum(count => Int(count)) / cell_count }

pub fn Furnace.passes_in_tenths(self) -> Tenths {
  claim result.units / 10 == @passes()

  Tenths.units(@freezes.sum(count => Int(count)) * 10 / cell_count)
}

// The seconds of the world's time during which any of this slab has been molten.
pub fn Furnace.bench_time(self) -> Tenths {
  // A tenth of a second is six steps.
  claim 6 * result.units <= @molten_steps < 6 * (result.units + 1)

  Tenths.units(@molten_steps * 10 / steps_per_second)
}

pub fn Furnace.step(edit self, rings: [Ring], band_in_cells: F32) {
  claim @molten_steps == old @molten_steps + (if @slab.is_solid() { 0 } else { 1 })

  @steps = @steps +% 1
  @heat.step(rings, band_in_cells)
  currents.stir(edit @slab, @heat, F32(@steps) * step_seconds, edit @dice)
  freezing.segregate(edit @slab, @heat, freezing.is_surging(@steps), edit @dice)
  for cell in 0..cell_count {
    if @slab.molten[cell] and not @heat.melts(cell) { @freezes[cell] += 1 }
    @slab.set_molten(cell, @heat.melts(cell))
  }

  if not @slab.is_solid() { @molten_steps += 1 }
}
