// Works the bench for someone who'd rather watch. It can do only what a person can.
import ./world { World }

const passes_per_slab = 10

// This leaves solid crystal between even the widest bands.
const ring_gap: F32 = 36

pub fn act(edit world: World) {
  // It never throws away a slab that's being swept, or that has a piece worth keeping.
  claim identical(world.furnace, old world.furnace)
    or (old world.mark is none and old world.is_still() and world.phase == :loading)

  // Whoever worked on a slab before, it's neither sawn nor thrown away short of ten passes.
  claim old world.furnace.passes() >= 10 or world.phase == old world.phase

  // It sends no ring once there are ten passes, and never leaves a slab idle short of that.
  claim old world.furnace.passes() < 10 or world.rail.started == old world.rail.started
  claim if old world.phase == :refining
      and old world.is_still()
      and old world.furnace.passes() < 10 {
    world.rail.rings.size == 1
  }

  if world.phase != :refining { return }
  if needs_a_ring(world) {
    if world.rail.head_start() >= ring_gap { world.send_ring() }
  } else if world.is_still() {
    if world.can_saw() { world.saw() } else { world.discard_slab() }
  }
}

// A person's rings may have swept only part of the slab, so the passes that they left undone are
// made up at the end. Each ring may yet finish one, and so may the band of a ring that has just
// left.
fn needs_a_ring(world: World) -> Bool {
  under_way = if world.is_still() { 0 } else { world.rail.rings.size + 1 }
  world.rail.started < passes_per_slab or world.furnace.passes() + under_way < passes_per_slab
}
