// Works the bench for someone who'd rather watch. It can do only what a person can.
import ./cells { cell_count, columns, rows }
import ./rail { overrun }
import ./world { World }

// The claims say 10 on purpose, so that a slip in this constant can't change them too.
const passes_per_slab = 10

// This leaves solid crystal between even the widest bands.
const ring_gap: F32 = 36

pub fn act(edit world: World) {
  // It never throws away a slab that's being swept, or that has a piece worth keeping.
  claim identical(world.furnace, old world.furnace)
    or (old world.mark is none and old world.is_still() and world.phase == :loading)

  // Whoever worked on a slab before, it's neither sawn nor thrown away short of ten passes.
  claim old world.furnace.passes() >= 10 or world.phase == old world.phase

  // It sends no ring once there are ten passes, and never leaves a slab idle short of that.
  claim old world.furnace.passes() < 10 or world.rail.rings.size <= old world.rail.rings.size
  claim if old world.phase == :refining
      and old world.is_still()
      and old world.furnace.passes() < 10 {
    world.rail.rings.size == 1
  }

  if world.phase != :refining or world.rail.head_start() < ring_gap { return }
  if needs_a_ring(world) {
    world.send_ring()
  } else if world.is_still() {
    if world.can_saw() { world.saw() } else { world.discard_slab() }
  }
}

// This goes by cells, since a person's ring may have made part of a pass, or many. It takes the
// most that can yet freeze, so a doubt can delay a ring, but can't add one. That's every molten
// cell, and for each ring, all that it hasn't left too far behind to melt.
fn needs_a_ring(world: World) -> Bool {
  frozen = world.furnace.freezes.sum(count => Int(count))
  molten = world.furnace.slab.molten.count(is_molten => is_molten)
  ahead = world.rail.rings.sum(ring => columns - (ring.x - overrun).to_int_clamped(0, columns))
  frozen + molten + ahead * rows < passes_per_slab * cell_count
}
