// Who has hold of a ring. The world knows of one hand, but a page has a mouse, fingers and keys.
import ./rail { eagerness }
import ./world { World }

pub type Hand = pointer(id: Int) | keyboard

// How many cells an arrow key moves the hand while it's empty.
const aim_stride: F32 = 2

pub type Grip { holder: Hand? = none }

pub fn Grip.new() -> Grip { Grip {} }

pub fn Grip.is_holding(self, world: World, hand: Hand) -> Bool {
  @holder == hand and world.rail.held() is not none
}

// The latest hand to press takes over, so one whose release was never heard can't lock others out.
pub fn Grip.grab(edit self, edit world: World, hand: Hand, x: F32) {
  claim @holder == hand

  @holder = hand
  world.grab(x)
}

pub fn Grip.pull(self, edit world: World, hand: Hand, x: F32) {
  claim @holder == hand or identical(world, old world)

  if @holder == hand { world.pull(x) }
}

// An arrow key, whose `way` is -1.0 or 1.0. It keeps the hand only just ahead of a held ring, so
// that the ring goes at about `speed` however fast the key repeats.
pub fn Grip.steer(self, edit world: World, way: F32, speed: F32) {
  claim @holder == :keyboard
    or identical(world, old world)
    or every ring in world.rail.rings { not ring.is_held }

  if world.rail.held() is some(ring) {
    @pull(edit world, :keyboard, ring.x + way * speed / eagerness)
  } else {
    world.pull(world.rail.hand + way * aim_stride)
  }
}

pub fn Grip.let_go(edit self, edit world: World, hand: Hand) {
  claim if old @holder == hand {
    every ring in world.rail.rings { not ring.is_held }
  } else {
    identical(world, old world) and @holder == old @holder
  }

  if @holder != hand { return }
  @holder = none
  world.let_go()
}
