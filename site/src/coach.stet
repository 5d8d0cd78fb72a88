// One sentence that explains what's happening, or suggests what to try.
import ./cells { columns }
import ./freezing { safe_speed }
import ./impurity { Kind }
import ./world { World }

pub fn advice(world: World, spotlight: Kind?, is_paused: Bool) -> Text {
  if is_paused { return "Time is stopped." }
  match world.phase {
    :loading => "Here comes a raw slab."
    :refining => while_refining(world, spotlight)
    :cooling if world.rail.rings.is_empty() and world.furnace.slab.is_solid() =>
      "The saw is getting ready."
    :cooling => "The saw is waiting for the last band to freeze."
    :sawing | :shelving => "That's the longest piece that is {world.purity.title} pure."
  }
}

fn while_refining(world: World, spotlight: Kind?) -> Text {
  rings = world.rail.rings.filter(ring => 0 < ring.x < F32(columns))
  if rings.any(ring => ring.speed.abs() > safe_speed + 0.5) {
    "Too fast! The crystal grows in surges, and each traps a stripe. A slow pass will wipe them away."
  } else if rings.any(ring => ring.speed < -1) {
    "A band that goes backward carries its impurities back with it."
  } else if rings.any(ring => ring.is_held) {
    "Ease it to the right, and keep its lamp green. Let go, and the motor takes over."
  } else if world.rail.rings.is_empty() and world.mark is some(piece) {
    if spotlight is none {
      return "Saw off the marked piece, or sweep again to make it longer."
    }

    "With all three impurities, the piece is {piece.millimeters()} mm. That's what the saw would cut."
  } else if world.rail.rings.is_empty() {
    lesson(0)
  } else {
    lesson(world.furnace.passes())
  }
}

table lesson(passes: Int) -> Str {
  0     => "Press on the slab to melt a band, and drag it slowly to the right."
  1..=2 => "As the band refreezes, most copper and gallium stay in the liquid and travel with it."
  3..=4 => "Boron prefers the solid, so each pass leaves it a little farther to the left."
  5..=6 => "A crowded melt can carry no more, so the impurities back up from the far end."
  7..=8 => "The clearest crystal is in the middle, between the boron and the rest."
  else  => "Each pass now gains less. A narrower band packs the dirty end tighter."
}
