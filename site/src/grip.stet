// Who has hold of a ring. The world knows of one hand, but a page hears a mouse and many fingers.
import ./world { World }

pub type Hand = pointer(id: Int)

pub type Grip { holder: Hand? = none }

pub fn Grip.new() -> Grip { Grip {} }

// The latest hand to press takes over, so one whose release was never heard can't lock others out.
pub fn Grip.grab(edit self, edit world: World, hand: Hand, x: F32) {
  claim @holder == hand

  @holder = hand
  world.grab(x)
}

pub fn Grip.pull(self, edit world: World, hand: Hand, x: F32) {
  claim @holder == hand or identical(world, old world)

  if @holder == hand { world.pull(x) }
}

pub fn Grip.let_go(edit self, edit world: World, hand: Hand) {
  claim if old @holder == hand {
    every ring in world.rail.rings { not ring.is_held }
  } else {
    identical(world, old world) and @holder == old @holder
  }

  if @holder != hand { return }
  @holder = none
  world.let_go()
}
