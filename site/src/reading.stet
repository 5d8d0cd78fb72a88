// What's measured of a slab at the moment that it turns all solid.
import ./assay { Purity, longest_pure_piece, millimeters_per_column }
import ./cells { columns }
import ./furnace { Furnace, Tenths }
import ./impurity { Kind }
import ./melt { Dial, Melt }
import ./slab { Slab, Speck }

pub const slice_count = 12
const columns_per_slice = columns / slice_count
pub const millimeters_per_slice = columns_per_slice * millimeters_per_column

// One impurity's count in each slice, from the left end.
pub type Slices = List<u16> where it.size == slice_count

// The longest piece at each purity, in millimeters, or 0 if there's none.
data Lengths { fair: Int, fine: Int, superb: Int }

pub type Reading {
  pub readonly passes: Tenths,
  pub readonly bench_time: Tenths,
  pub readonly motor: Dial,
  pub readonly is_by_hand: Bool,
  pub readonly band: Dial,
  lengths: Lengths,
  copper: Slices,
  gallium: Slices,
  boron: Slices,
}
  claim @copper.sum(count => Int(count)) == 2000
  claim @gallium.sum(count => Int(count)) == 1600
  claim @boron.sum(count => Int(count)) == 300

pub fn Reading.new(furnace: Furnace, melt: Melt) -> Reading {
  claim result.is_true_of(furnace)

  slab = furnace.slab
  Reading {
    passes: furnace.passes_in_tenths(),
    bench_time: furnace.bench_time(),
    motor: melt.motor,
    is_by_hand: melt.is_by_hand,
    band: melt.band,
    lengths: Lengths {
      fair: longest(slab.specks, :fair),
      fine: longest(slab.specks, :fine),
      superb: longest(slab.specks, :superb),
    },
    copper: count_slices(slab, :copper),
    gallium: count_slices(slab, :gallium),
    boron: count_slices(slab, :boron),
  }
}

pub fn Reading.length(self, purity: Purity) -> Int {
  match purity {
    :fair => @lengths.fair
    :fine => @lengths.fine
    :superb => @lengths.superb
  }
}

pub fn Reading.slices(self, kind: Kind) -> Slices {
  match kind {
    :copper => @copper
    :gallium => @gallium
    :boron => @boron
  }
}

// A 20 mm slice is ten columns.
pub spec fn Reading.is_true_of(self, furnace: Furnace) -> Bool {
  @passes == furnace.passes_in_tenths()
    and @bench_time == furnace.bench_time()
    and every purity: Purity {
      @length(purity) == (longest_pure_piece(furnace.slab.specks, purity)?.millimeters() else 0)
    }
    and every kind: Kind {
      every slice in 0..12 {
        @slices(kind)[slice] == furnace.slab.specks.count(
          speck => speck.kind == kind and 10 * slice <= speck.place.column() < 10 * slice + 10
        )
      }
    }
}

fn longest(specks: [Speck], purity: Purity) -> Int {
  longest_pure_piece(specks, purity)?.millimeters() else 0
}

fn count_slices(slab: Slab, kind: Kind) -> Slices {
  claim result.sum(count => Int(count)) == kind.supply
  claim every slice in 0..12 {
    result[slice] == slab.specks.count(
      speck => speck.kind == kind and 10 * slice <= speck.place.column() < 10 * slice + 10
    )
  }

  var counts = List.filled(slice_count, u16(0))
  for speck in slab.specks {
    if speck.kind == kind { counts[speck.place.column() / columns_per_slice] += 1 }
  }

  counts
}
