// Where the page's first slab comes from. This is a port so that a test can choose the slab, and
// work out what the page should show.
pub port Seeds {
  first() -> Int
}

pub data RandomSeeds {}

pub RandomSeeds is Seeds {
  fn first(self) -> Int { Random.below(1_000_000) }
}
