// A test that says `with Seeds = FixedSeeds {}` opens the page on a slab that's known beforehand.
import ../seeds { Seeds }

pub const usual_seed = 7

pub data FixedSeeds { seed: Int = usual_seed }

pub FixedSeeds is Seeds {
  fn first(self) -> Int { @seed }
}
