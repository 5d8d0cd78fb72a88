// Convection stirs the melt, which carries impurities away from the freezing edge.
import math { pi }
import shading { Vec2, mix, saturate, sin, vec2 }
import ./cells { Stride, columns, rows, steps_per_cell }
import ./dice { Dice }
import ./heat { Heat, melting_point }
import ./pools { moved_only_through_melt }
import ./slab { Slab }
import ./tempo { step_seconds }

const strength: F32 = 95

// The farthest that a speck wanders in a step, in cells.
const wander: F32 = 0.3

pub fn stir(edit slab: Slab, heat: Heat, time: F32, edit dice: Dice) {
  claim moved_only_through_melt(old slab, slab.specks) and slab.molten == old slab.molten

  swirl = Swirl(heat, time)
  for id in 0..slab.specks.size {
    place = slab.specks[id].place
    if not slab.is_molten_at(place) { continue }

    // The flow is that of where the speck has wandered to, or still corners would slowly empty.
    jostle = vec2(dice.roll() * 2 - 1, dice.roll() * 2 - 1) * wander
    way = jostle + swirl.drift(vec2(F32(place.x), F32(place.y)) / F32(steps_per_cell) + jostle)
    slab.move(id, :along(stride(way.x)))
    slab.move(id, :down(stride(way.y)))
  }
}

fn stride(cells: F32) -> Stride {
  (cells * F32(steps_per_cell)).to_int_clamped(-steps_per_cell, steps_per_cell)
}

const corners_per_row = columns + 1

// A height for each corner of the cells. The melt flows along its contours, and it's zero all round
// a pool, so the flow neither gathers the specks nor presses them against the crystal.
type Swirl { heights: List<F32> } where heights.size == corners_per_row * (rows + 1)

// Two rolls, one above the other, that fade out at the edges of a pool of any shape. `sway` makes
// each in turn the larger, so that they trade specks, and the line between them leaves no streak.
fn Swirl.new(heat: Heat, time: F32) -> Swirl {
  sway = sin(time * 2.3)
  var heights = List.filled(corners_per_row * (rows + 1), F32(0))
  for row in 1..rows {
    angle = F32(row) / F32(rows) * pi
    rolls = (sin(2 * angle) + sin(angle) * sway) * strength
    for column in 1..columns {
      above = min(heat.at(column - 1, row - 1), heat.at(column, row - 1))
      below = min(heat.at(column - 1, row), heat.at(column, row))
      from_end = F32(min(column, columns - column))
      depth = min(saturate(min(above, below) - melting_point), from_end / 4)
      heights[row * corners_per_row + column] = depth * rolls
    }
  }

  Swirl { heights }
}

// How far a speck is carried in a step. This goes by the flow halfway there, since a speck that
// went by the flow where it starts would spiral out to the pool's edge.
fn Swirl.drift(self, from: Vec2) -> Vec2 {
  @flow(from + @flow(from) * (step_seconds / 2)) * step_seconds
}

// In cells a second.
fn Swirl.flow(self, at: Vec2) -> Vec2 {
  (column, row) = (at.x.to_int_clamped(0, columns - 1), at.y.to_int_clamped(0, rows - 1))
  (top, bottom) = (row * corners_per_row + column, (row + 1) * corners_per_row + column)
  (top_left, top_right) = (@heights[top], @heights[top + 1])
  (bottom_left, bottom_right) = (@heights[bottom], @heights[bottom + 1])
  vec2(
    mix(top_left - bottom_left, top_right - bottom_right, at.x - F32(column)),
    mix(top_right - top_left, bottom_right - bottom_left, at.y - F32(row)),
  )
}
