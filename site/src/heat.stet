// The temperature of each cell, where 0.0 is the room's and 1.0 is the melting point.
import shading { Vec2, saturate, vec2 }
import ./cells { Cell, Column, Row, cell_at, cell_count, columns, rows }
import ./rail { Ring }
import ./tempo { step_seconds }

pub const melting_point: F32 = 1
const ring_temperature: F32 = 2.2

// How quickly a cell takes on the temperature of what's around it, each second.
const response: F32 = 3.5

// `warming` is how fast each cell's temperature is rising, each second.
pub type Heat { pub readonly temperatures: List<F32>, warming: List<F32> }
  where temperatures.size == cell_count and warming.size == cell_count

pub fn Heat.new() -> Heat {
  zeros = List.filled(cell_count, F32(0))
  Heat { temperatures: zeros, warming: zeros }
}

pub fn Heat.melts(self, cell: Cell) -> Bool { @temperatures[cell] >= melting_point }

pub fn Heat.is_cold(self) -> Bool { @temperatures.all(temperature => temperature < 0.05) }

// Past an edge, this is the temperature of the nearest cell inside.
pub fn Heat.at(self, column: Int, row: Int) -> F32 {
  @temperatures[cell_at(column.clamp(0, columns - 1), row.clamp(0, rows - 1))]
}

// Points toward the hotter side of a cell.
pub fn Heat.slope(self, column: Column, row: Row) -> Vec2 {
  vec2(@at(column + 1, row) - @at(column - 1, row), @at(column, row + 1) - @at(column, row - 1)) / 2
}

// How fast the cold is advancing through a cell, in cells a second. In one that's freezing, that's
// how fast the crystal grows.
pub fn Heat.growth_speed(self, column: Column, row: Row) -> F32 {
  -@warming[cell_at(column, row)] / max(@slope(column, row).length(), 0.001)
}

pub fn Heat.step(edit self, rings: [Ring], band_in_cells: F32) {
  for cell in 0..cell_count { @warming[cell] = -@temperatures[cell] * response }
  for ring in rings { @shine(ring, band_in_cells) }
  for cell in 0..cell_count { @temperatures[cell] += @warming[cell] * step_seconds }
}

// A ring heats the slab's faces more than its core, which gives the band a waist.
fn Heat.shine(edit self, ring: Ring, band_in_cells: F32) {
  for row in 0..rows {
    from_core = (F32(row) + 0.5) / F32(rows) * 2 - 1
    spread = band_in_cells * (0.8 + 0.25 * from_core * from_core)
    first = (ring.x - spread).to_int_clamped(0, columns - 1)
    last = (ring.x + spread).to_int_clamped(0, columns - 1)
    for column in first..=last {
      distance = (F32(column) + 0.5 - ring.x) / spread
      nearness = saturate(1 - distance * distance)
      @warming[cell_at(column, row)] += ring.power * ring_temperature * nearness * nearness
        * response
    }
  }
}
