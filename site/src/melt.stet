// What was done to a slab in one melt, which lasts from its first molten cell until it's all solid.
import ./cells { columns }
import ./rail { Rail }
import ./settings { Settings }

// Where a slider stood all through a melt, in millimeters or in millimeters a second.
pub type Dial = steady(Int) | mixed

// `peak_rings` is the most that were on the slab at once, not counting any beyond its ends.
pub type Melt {
  pub readonly is_first: Bool,
  pub readonly motor: Dial,
  pub readonly band: Dial,
  pub readonly is_by_hand: Bool = false,
  pub readonly peak_rings: Size = 0,
}
  // Putting a slider back, or letting go, doesn't undo what was done.
  claim every method {
    (@motor == old @motor or @motor == :mixed)
      and (@band == old @band or @band == :mixed)
      and (@is_by_hand or not old @is_by_hand)
  }

pub fn Melt.new(settings: Settings, is_first: Bool) -> Melt {
  Melt { is_first, motor: :steady(settings.motor), band: :steady(settings.band) }
}

pub fn Melt.note_settings(edit self, settings: Settings) {
  if @motor != :steady(settings.motor) { @motor = :mixed }
  if @band != :steady(settings.band) { @band = :mixed }
}

pub fn Melt.note_rings(edit self, rail: Rail) {
  if rail.held() is not none { @is_by_hand = true }
  @peak_rings = max(@peak_rings, rail.rings.count(ring => 0 <= ring.x <= F32(columns)))
}
