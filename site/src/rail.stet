// The ring heaters, and the rail that they ride on. Lengths are in cells, from the slab's left end.
import shading { clamp, mix }
import ./cells { columns }
import ./tempo { step_seconds }

pub const ring_limit = 5

// Rings start and finish this far beyond the slab's ends, where they melt nothing.
pub const overrun: F32 = 12
const finish = F32(columns) + overrun

// The carriages bump into each other at this distance.
const spacing: F32 = 10
const reach: F32 = 9

// A ring that's pulled faster than this would pass without melting anything, so it lags behind.
const top_speed: F32 = 26

// A held ring goes at this many cells a second for each cell that it's behind the hand.
pub const eagerness: F32 = 3

// `drive` is how fast the motor or the hand is moving a ring, and `speed` is how fast it really
// goes, since another may shove it or hold it up. `power` rises from 0.0 to 1.0 as it warms up.
pub data Ring { x: F32, drive: F32 = 0, speed: F32 = 0, power: F32 = 0, is_held: Bool = false }

// The rings are in order from left to right. `hand` is where the held one is being pulled to, or
// where the keyboard would take one.
pub type Rail { pub readonly rings: List<Ring> = [], pub readonly hand: F32 = 0 }
  claim @rings.size <= ring_limit
  claim @rings.count(ring => ring.is_held) <= 1

pub fn Rail.new() -> Rail { Rail {} }

// How far the last ring has got from the start.
pub fn Rail.head_start(self) -> F32 { (@rings.first()?.x else finish) + overrun }

pub fn Rail.held(self) -> Ring? { @rings.first_where(ring => ring.is_held) }

pub fn Rail.can_send(self) -> Bool { @rings.size < ring_limit and @head_start() >= spacing }

// Starts a ring from the left end, if there's room for one.
pub fn Rail.send(edit self) {
  if @can_send() { @add_ring(-overrun) }
}

fn Rail.add_ring(edit self, x: F32) {
  proved require @rings.size < ring_limit

  @rings.insert(@rings.count(ring => ring.x < x), Ring { x })
}

// Takes hold of the ring at x. If there's none it closes a new one round the slab, or takes the
// nearest if they're all in use.
pub fn Rail.grab(edit self, x: F32) {
  claim @rings.count(ring => ring.is_held) == 1

  @let_go()
  @pull(x)
  hand = @hand
  if @rings.size < ring_limit and @rings.all(ring => (ring.x - hand).abs() > reach) {
    @add_ring(hand)
  }

  var nearest = 0
  for index, ring in @rings {
    if (ring.x - hand).abs() < (@rings[nearest].x - hand).abs() { nearest = index }
  }

  @rings[nearest].is_held = true
}

pub fn Rail.pull(edit self, x: F32) { @hand = clamp(x, -overrun, finish) }

// The motor takes over a ring that's let go.
pub fn Rail.let_go(edit self) {
  claim every ring in @rings { not ring.is_held }

  for edit ring in @rings { ring.is_held = false }
}

pub fn Rail.step(edit self, motor_speed: F32) {
  places = @rings.map(ring => ring.x)
  for edit ring in @rings {
    wanted = if ring.is_held {
      clamp((@hand - ring.x) * eagerness, -top_speed, top_speed)
    } else {
      motor_speed
    }

    ring.drive = mix(ring.drive, wanted, 0.2)
    ring.x += ring.drive * step_seconds
    ring.power = min(ring.power + 2 * step_seconds, 1)
  }

  @keep_apart()
  for index, edit ring in @rings { ring.speed = (ring.x - places[index]) / step_seconds }
  @rings.retain(ring => ring.is_held or ring.x < finish)
}

// The held ring shoves the others out of its way.
fn Rail.keep_apart(edit self) {
  anchor = @rings.find_where(ring => ring.is_held) else 0
  for index in anchor + 1..@rings.size {
    @rings[index].x = max(@rings[index].x, @rings[index - 1].x + spacing)
  }

  for index in reverse 0..anchor {
    @rings[index].x = min(@rings[index].x, @rings[index + 1].x - spacing)
  }
}
