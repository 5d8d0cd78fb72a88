const calm = Settings { speed: 6, band: 12 }

fn World.run_for(edit self, seconds: Int, settings: Settings = calm) {
  for _ in 0..seconds * 60 { @step(settings) }
}

test "the mark appears as the slab is swept, and follows the chosen purity at once" {
  var world = World(1)
  world.choose(:fair)
  expect world.mark is none
  world.run_for(8, settings: Settings { ..calm, speed: 3 })
  fair = world.mark?.length() else 0
  world.choose(:superb)
  expect fair > 10 and (world.mark?.length() else 0) < 5
}
