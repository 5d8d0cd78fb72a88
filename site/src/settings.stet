// Where the two sliders stand.
import ./cells { millimeters_per_column }

// `motor` is in millimeters a second. `band` is how many millimeters a ring melts if it stands
// still. Those two names have these units everywhere, and a `speed` is always in cells a second.
pub data Settings { motor: Int, band: Int }

// The physics and the picture measure in cells.
pub fn Settings.speed_in_cells(self) -> F32 { in_cells(@motor) }
pub fn Settings.band_in_cells(self) -> F32 { in_cells(@band) }

fn in_cells(millimeters: Int) -> F32 { F32(millimeters) / F32(millimeters_per_column) }
