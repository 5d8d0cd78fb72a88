// What's measured of a slab at the moment that it turns all solid.
import json { Json }
import ./assay { Purity, longest_pure_piece }
import ./furnace { Furnace, Tenths }
import ./impurity { Kind }
import ./melt { Dial, Melt }
import ./slab { Slab, Speck }
import ./textbook { Coefficient, Slices, best_fit, columns_per_slice, slice_count }

// Why a reading has no k.
pub table NoFit | reason: Str {
  later_melt    | "this wasn't the slab's first melt"
  by_hand       | "a ring was held"
  many_rings    | "more than one ring swept the slab"
  mixed_motor   | "the Motor changed"
  mixed_band    | "the Band changed"
  part_swept    | "the ring didn't sweep the whole slab"
  few_specks    | "boron has too few specks"
}

// A k, and the Band in millimeters that it was found for, or else why there's none.
pub type Fit = found(k: Coefficient, band: Int) | missing(NoFit)

// The longest piece at each purity, in millimeters, or 0 if there's none.
data Lengths { fair: Int, fine: Int, superb: Int }

// `is_first` says whether it's this slab's first.
pub type Reading {
  pub readonly is_first: Bool,
  pub readonly passes: Tenths,
  pub readonly bench_time: Tenths,
  pub readonly motor: Dial,
  pub readonly is_by_hand: Bool,
  pub readonly band: Dial,
  lengths: Lengths,
  copper: Slices,
  gallium: Slices,
  boron: Slices,
  copper_fit: Fit,
  gallium_fit: Fit,
}
  claim @copper.sum(count => Int(count)) == 2000
  claim @gallium.sum(count => Int(count)) == 1600
  claim @boron.sum(count => Int(count)) == 300

pub Reading is Json

pub fn Reading.new(furnace: Furnace, melt: Melt) -> Reading {
  claim result.is_true_of(furnace)
  claim every kind: Kind {
    (result.fit(kind) is :found(_, _)) == (kind != :boron and is_textbook_pass(furnace, melt))
  }

  slab = furnace.slab
  (copper, gallium) = (count_slices(slab, :copper), count_slices(slab, :gallium))
  Reading {
    is_first: melt.is_first,
    passes: furnace.passes_in_tenths(),
    bench_time: furnace.bench_time(),
    motor: melt.motor,
    is_by_hand: melt.is_by_hand,
    band: melt.band,
    lengths: Lengths {
      fair: longest(slab.specks, :fair),
      fine: longest(slab.specks, :fine),
      superb: longest(slab.specks, :superb),
    },
    copper_fit: fit_of(copper, :copper, furnace, melt),
    gallium_fit: fit_of(gallium, :gallium, furnace, melt),
    copper,
    gallium,
    boron: count_slices(slab, :boron),
  }
}

pub fn Reading.length(self, purity: Purity) -> Int {
  match purity {
    :fair => @lengths.fair
    :fine => @lengths.fine
    :superb => @lengths.superb
  }
}

pub fn Reading.slices(self, kind: Kind) -> Slices {
  match kind {
    :copper => @copper
    :gallium => @gallium
    :boron => @boron
  }
}

pub fn Reading.fit(self, kind: Kind) -> Fit {
  match kind {
    :copper => @copper_fit
    :gallium => @gallium_fit
    :boron => :missing(:few_specks)
  }
}

// Just one ring swept the whole of a raw slab, at one Band and one Motor speed, and not by hand.
spec fn is_textbook_pass(furnace: Furnace, melt: Melt) -> Bool {
  melt.is_first
    and melt.peak_rings <= 1
    and melt.motor != :mixed
    and melt.band != :mixed
    and not melt.is_by_hand
    and every count in furnace.freezes { count == 1 }
}

// A 20 mm slice is ten columns.
pub spec fn Reading.is_true_of(self, furnace: Furnace) -> Bool {
  @passes == furnace.passes_in_tenths()
    and @bench_time == furnace.bench_time()
    and every purity: Purity {
      @length(purity) == (longest_pure_piece(furnace.slab.specks, purity)?.millimeters() else 0)
    }
    and every kind: Kind {
      every slice in 0..12 {
        @slices(kind)[slice] == furnace.slab.specks.count(
          speck => speck.kind == kind and 10 * slice <= speck.place.column() < 10 * slice + 10
        )
      }
    }
}

fn fit_of(counts: Slices, kind: Kind, furnace: Furnace, melt: Melt) -> Fit {
  if not melt.is_first { return :missing(:later_melt) }
  if melt.is_by_hand { return :missing(:by_hand) }
  if melt.peak_rings > 1 { return :missing(:many_rings) }
  if melt.motor == :mixed { return :missing(:mixed_motor) }
  :steady(band) = melt.band else return :missing(:mixed_band)

  // At steady settings a ring freezes a cell only once, so another must have come as it left.
  if furnace.freezes.any(count => count > 1) { return :missing(:many_rings) }
  if furnace.freezes.has(0) { return :missing(:part_swept) }
  :found(best_fit(counts, kind, band), band)
}

fn longest(specks: [Speck], purity: Purity) -> Int {
  longest_pure_piece(specks, purity)?.millimeters() else 0
}

fn count_slices(slab: Slab, kind: Kind) -> Slices {
  claim result.sum(count => Int(count)) == kind.supply
  claim every slice in 0..12 {
    result[slice] == slab.specks.count(
      speck => speck.kind == kind and 10 * slice <= speck.place.column() < 10 * slice + 10
    )
  }

  var counts = List.filled(slice_count, u16(0))
  for at, speck in slab.specks {
    invariant counts.sum(count => Int(count))
      == slab.specks[..at].count(other => other.kind == kind)

    if speck.kind == kind { counts[speck.place.column() / columns_per_slice] += 1 }
  }

  counts
}
