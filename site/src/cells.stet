// The grid of cells that a slab is divided into, and the places in it. All are whole numbers.

pub const columns = 120
pub const rows = 24
pub const cell_count = columns * rows
pub const millimeters_per_column = 2

// A speck's place is measured in fine steps, so that it can glide across a cell.
pub const steps_per_cell = 256

pub type Column = Int where 0 <= it < columns
pub type Row = Int where 0 <= it < rows

// Cells are numbered in rows from the top left.
pub type Cell = Int where 0 <= it < cell_count

pub fn cell_at(column: Column, row: Row) -> Cell { row * columns + column }

pub type Along = Int where 0 <= it < columns * steps_per_cell
pub type Down = Int where 0 <= it < rows * steps_per_cell
pub data Place { x: Along, y: Down }

pub fn Place.column(self) -> Column { @x / steps_per_cell }
pub fn Place.row(self) -> Row { @y / steps_per_cell }
pub fn Place.cell(self) -> Cell { cell_at(@column(), @row()) }

// The code and its claims both go by these three, so a slip in one would get past the other claims.
pub proof fn lies_in_its_cell(place: Place) {
  claim 0 <= place.x - place.column() * steps_per_cell < steps_per_cell
  claim 0 <= place.y - place.row() * steps_per_cell < steps_per_cell
  claim place.cell() % columns == place.column() and place.cell() / columns == place.row()
}

// A hop is at most one cell long and is never diagonal, so it can't clear a cell or cut a corner.
pub type Stride = Int where -steps_per_cell <= it <= steps_per_cell
pub type Hop = along(Stride) | down(Stride)

// Where a hop lands, or none if that's outside the slab.
pub fn Place.after(self, hop: Hop) -> Place? {
  claim if result is some(to) {
    (to.column() - @column()).abs() + (to.row() - @row()).abs() <= 1
  }

  match hop {
    :along(stride) => Place { x: try Along.of(@x + stride), y: @y }
    :down(stride) => Place { x: @x, y: try Down.of(@y + stride) }
  }
}
