// What happens to the impurities where the melt is about to freeze. This is what refines the slab.
import shading { Vec2, mix, saturate, smoothstep }
import ./cells { Hop, Place, columns, steps_per_cell }
import ./crowding { Crowding }
import ./dice { Dice }
import ./heat { Heat }
import ./impurity { Kind }
import ./pools { moved_only_through_melt }
import ./slab { Slab }

// The crystal starts to trap stripes at the first of these speeds, and does its worst at the
// second.
pub const safe_speed: F32 = 9
const reckless_speed: F32 = 17

// How many cells a speck can be pushed or drawn in one step.
const reach = 4

// How hurried a speed is, from 0.0 to 1.0.
pub fn haste(speed: F32) -> F32 { smoothstep(safe_speed, reckless_speed, speed.abs()) }

// A hurried crystal grows in surges, and each one swallows the impurities that have piled up ahead
// of it. That's what leaves stripes.
pub fn is_surging(step: u32) -> Bool { step % 24 < 6 }

// Shares the specks between the melt and the cells that are molten but have become too cold.
pub fn segregate(edit slab: Slab, heat: Heat, is_surging: Bool, edit dice: Dice) {
  claim moved_only_through_melt(old slab, slab.specks) and slab.molten == old slab.molten

  crowding = Crowding(slab)
  for id in 0..slab.specks.size {
    (kind, place) = (slab.specks[id].kind, slab.specks[id].place)
    if not slab.is_molten_at(place) { continue }
    if heat.melts(place.cell()) {
      if kind.drawn > 0 and dice.chance(F32(kind.drawn)) { draw_in(edit slab, id, heat) }
    } else {
      speed = heat.growth_speed(place.column(), place.row())
      trapped = percent_trapped(kind, speed, crowding.at(place.column(), kind), is_surging)
      if dice.chance(trapped) { continue }
      push_out(edit slab, id, heat)
      carry_off(edit slab, id, heat, speed, edit dice)
    }
  }
}

// A slow crystal has more time to turn a speck away, and so has a hurried one between its surges. A
// melt that's crowded with them can't take any more, which is why the dirty end is a length of the
// slab and not a sliver.
fn percent_trapped(kind: Kind, speed: F32, crowd: F32, is_surging: Bool) -> F32 {
  if kind.sticks == 100 { return 100 }
  calm = F32(kind.sticks) * mix(0.3, 1.3, saturate(speed / safe_speed) - haste(speed) / 2)
  surge = if is_surging { haste(speed) } else { 0 }
  mix(calm, 100, max(surge, smoothstep(6, 9, crowd)))
}

// If there's no melt left to go to, the speck is frozen in after all.
fn push_out(edit slab: Slab, id: Size, heat: Heat) {
  claim moved_only_through_melt(old slab, slab.specks) and slab.molten == old slab.molten

  for _ in 0..reach {
    place = slab.specks[id].place
    if heat.melts(place.cell()) { return }
    slab.move(id, hop_toward(heat.slope(place.column(), place.row())))
  }
}

// A speck that's turned away is stirred in anywhere across the pool, so a wider band thins it out
// more. Even a little haste leaves no time for that, and it stays at the edge for the next surge.
fn carry_off(edit slab: Slab, id: Size, heat: Heat, speed: F32, edit dice: Dice) {
  claim moved_only_through_melt(old slab, slab.specks) and slab.molten == old slab.molten

  place = slab.specks[id].place
  hop = hop_toward(heat.slope(place.column(), place.row()))
  hops = F32(hops_across(slab, place, hop) + 1) * dice.roll() * (1 - haste(speed)).powi(3)
  for _ in 0..hops.to_int_clamped(0, columns) { slab.move(id, hop) }
}

// How many such hops lead to the far side of the pool.
fn hops_across(slab: Slab, start: Place, hop: Hop) -> Int {
  var place = start, hops = 0
  while place.after(hop) is some(next) and slab.is_molten_at(next) {
    (place, hops) = (next, hops + 1)
  }

  hops
}

fn draw_in(edit slab: Slab, id: Size, heat: Heat) {
  claim moved_only_through_melt(old slab, slab.specks) and slab.molten == old slab.molten

  place = slab.specks[id].place
  hop = hop_toward(heat.slope(place.column(), place.row()) * -1)
  for _ in 0..(hops_to_front(slab, heat, place, hop) else 0) { slab.move(id, hop) }
}

// How many such hops lead to a cell that's about to freeze, if one is within reach.
fn hops_to_front(slab: Slab, heat: Heat, start: Place, hop: Hop) -> Int? {
  var place = start
  for hops in 1..=reach {
    place = try place.after(hop)
    if not slab.is_molten_at(place) { return none }
    if not heat.melts(place.cell()) { return hops }
  }

  none
}

// The hop of one cell that's nearest to a direction.
fn hop_toward(direction: Vec2) -> Hop {
  if direction.x.abs() >= direction.y.abs() {
    :along(if direction.x < 0 { -steps_per_cell } else { steps_per_cell })
  } else {
    :down(if direction.y < 0 { -steps_per_cell } else { steps_per_cell })
  }
}
