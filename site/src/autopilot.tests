import ./rail { Settings }

// Lets the autopilot work until it starts on its second slab.
fn after_one_slab(edit world: World, speed: F32) {
  for _ in 0..120 * 60 {
    act(edit world)
    world.step(Settings { speed, band: 12 })
    if world.phase == :loading { return }
  }

  panic("the first slab took over two minutes")
}

test "left alone, it sweeps ten times and keeps over half of the slab" {
  set_time_limit(2m)
  var world = World(1)
  after_one_slab(edit world, 6)
  [kept] = world.shelf.recent else panic("one piece should be kept")
  expect kept.passes == 10 and 120 < kept.piece.millimeters() < 200
}

test "it gives up on a slab that has nothing worth keeping" {
  set_time_limit(2m)
  var world = World(1)
  world.choose(:superb)
  after_one_slab(edit world, 20)
  expect world.shelf.recent.is_empty()
}

test "rings that a person closed near the far end don't count as sweeps" {
  set_time_limit(3m)
  var world = World(1)
  for _ in 0..each(3, 9) {
    world.grab(110)
    world.let_go()
    for _ in 0..2 * 60 { world.step(Settings { speed: 9, band: 12 }) }
  }

  after_one_slab(edit world, 9)
  expect world.shelf.recent.map(kept => kept.passes) == [10]
}

test "it sends just ten rings along a new slab, however fast or wide they are" {
  set_time_limit(5m)
  settings = Settings { speed: F32(each(9, 20)), band: F32(each(8, 20)) }
  var world = World(1)
  world.discard_slab()
  while world.rail.started < 10 or not world.is_still() {
    act(edit world)
    world.step(settings)
    expect world.rail.started <= 10
  }

  expect world.furnace.passes() == 10
}
