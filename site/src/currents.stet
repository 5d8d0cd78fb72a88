// Convection stirs the melt, which carries impurities away from the freezing edge.
import math { pi }
import shading { Vec2, saturate, sin, vec2 }
import ./cells { Stride, columns, rows, steps_per_cell }
import ./dice { Dice }
import ./heat { Heat, melting_point }
import ./pools { moved_only_through_melt }
import ./slab { Slab }
import ./tempo { step_seconds }

const strength: F32 = 95

// The farthest that a speck wanders in a step, in cells.
const wander: F32 = 0.3

pub fn stir(edit slab: Slab, heat: Heat, time: F32, edit dice: Dice) {
  claim moved_only_through_melt(old slab, slab.specks) and slab.molten == old slab.molten

  sway = sin(time * 2.3) * 0.55
  for id in 0..slab.specks.size {
    place = slab.specks[id].place
    if not slab.is_molten_at(place) { continue }
    drift = flow(heat, place.column(), place.row(), sway) * step_seconds
    slab.move(id, :along(stride(drift.x, edit dice)))
    slab.move(id, :down(stride(drift.y, edit dice)))
  }
}

fn stride(drift: F32, edit dice: Dice) -> Stride {
  cells = drift + (dice.roll() * 2 - 1) * wander
  (cells * F32(steps_per_cell)).to_int_clamped(-steps_per_cell, steps_per_cell)
}

// The melt flows along the contours of `swirl`, so it neither gathers nor spreads the specks.
fn flow(heat: Heat, column: Int, row: Int, sway: F32) -> Vec2 {
  across = swirl(heat, column, row + 1, sway) - swirl(heat, column, row - 1, sway)
  along = swirl(heat, column + 1, row, sway) - swirl(heat, column - 1, row, sway)
  vec2(-across, along) * (strength / 2)
}

// Two rolls, one above the other, that fade out at the edges of a pool of any shape. `sway` makes
// each in turn the larger, so that they trade specks.
fn swirl(heat: Heat, column: Int, row: Int, sway: F32) -> F32 {
  angle = (F32(row) + 0.5) / F32(rows) * pi
  from_end = F32(min(column, columns - 1 - column)) + 0.5
  depth = min(saturate(heat.at(column, row) - melting_point), from_end / 4)
  depth * (sin(2 * angle) + sin(angle) * sway)
}
