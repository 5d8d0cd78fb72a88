// Random numbers for the thousands of choices in each step. The `random` library's need 64 bits,
// which are slow in a browser.
import shading

pub type Dice { rolls: u32 }

pub fn Dice.new(seed: Int) -> Dice { Dice { rolls: u32.wrap(seed) *% 2_654_435_761 } }

// A number from 0.0 up to 1.0.
pub fn Dice.roll(edit self) -> F32 {
  @rolls = @rolls +% 1
  shading.random(@rolls)
}

pub fn Dice.chance(edit self, percent: F32) -> Bool { @roll() * 100 < percent }
