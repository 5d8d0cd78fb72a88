// The textbook's curve for a first pass, and the segregation coefficient k that best fits a slab.
import ./cells { columns, millimeters_per_column }
import ./impurity { Kind }

pub const slice_count = 12
pub const columns_per_slice = columns / slice_count
pub const millimeters_per_slice = columns_per_slice * millimeters_per_column

// The far half is left out of the fit, since the last band freezes there with all that it carried.
const fitted_slices = 6

// One impurity's count in each slice, from the left end.
pub type Slices = List<u16> where it.size == slice_count

pub type Hundredths = Decimal(2)
pub type Coefficient = Hundredths where 0.01 <= it <= 1.00

// In millimeters from the left end.
pub fn middle_of(slice: Int) -> F64 { (F64(slice) + 0.5) * F64(millimeters_per_slice) }

// A slice's C/C₀.
pub fn concentration(count: u16, kind: Kind) -> F64 {
  F64(count) / (F64(kind.supply) / F64(slice_count))
}

// The C/C₀ that's predicted at x. Both `band` and x are in millimeters.
pub fn curve(k: Coefficient, band: Int, x: F64) -> F64 {
  share = F64(k.units) / 100.0
  1.0 - (1.0 - share) * (-share * x / F64(band)).exp()
}

// Of two that fit equally well, this gives the smaller.
pub fn best_fit(counts: Slices, kind: Kind, band: Int) -> Coefficient {
  var best: Coefficient = 0.01
  for hundredths in 2..=100 {
    k = Hundredths.units(hundredths)
    if squared_error(k, counts, kind, band) < squared_error(best, counts, kind, band) { best = k }
  }

  best
}

fn squared_error(k: Coefficient, counts: Slices, kind: Kind, band: Int) -> F64 {
  var total = 0.0
  for slice in 0..fitted_slices {
    miss = concentration(counts[slice], kind) - curve(k, band, middle_of(slice))
    total += miss * miss
  }

  total
}
