import ./autopilot
import ./settings { Settings }
import ./testing/worlds { run_for, run_until, sliders, world_at_a_new_slab }
import ./world { World }

fn next_reading(edit world: World, settings: Settings = sliders()) -> Reading {
  for _ in 0..120 * 60 {
    if world.step(settings) is some(reading) { return reading }
  }

  panic("no melt ended in two minutes")
}

fn sweep(edit world: World, settings: Settings = sliders()) -> Reading {
  world.send_ring()
  next_reading(edit world, settings)
}

fn Reading.took(self, seconds: Tenths) -> Bool { (@bench_time - seconds).abs() <= 0.2 }

fn Reading.k(self, kind: Kind) -> Coefficient {
  :found(k, _) = @fit(kind) else panic("there's no k")
  k
}

fn Reading.has_no_k(self, why: NoFit) -> Bool {
  @fit(:copper) == :missing(why) and @fit(:gallium) == :missing(why)
}

test "each ring that's sent alone gives one reading, whose lengths are the mark's" {
  set_time_limit(2m)
  var world = world_at_a_new_slab()
  first = sweep(edit world)
  expect first.passes == 1.0 and first.took(22.1)
  expect first.motor == :steady(12) and first.band == :steady(24) and not first.is_by_hand
  expect 0.04 <= first.k(:copper) <= 0.08 and 0.13 <= first.k(:gallium) <= 0.22
  expect first.fit(:boron) == :missing(:few_specks)
  expect run_for(edit world, 10s) == []
  for purity in Purity.all {
    world.choose(purity)
    expect first.length(purity) == (world.mark?.millimeters() else 0)
  }

  second = sweep(edit world)
  expect second.passes == 2.0 and second.took(44.3) and second.has_no_k(:later_melt)
  expect second.length(:fair) > second.length(:fine) > second.length(:superb) > 0
}

test "a reading counts each impurity in twelve slices of 20 mm" {
  set_time_limit(2m)
  var world = world_at_a_new_slab()
  reading = sweep(edit world)
  for kind in Kind.all {
    places = world.furnace.slab.specks
      .filter(speck => speck.kind == kind)
      .map(speck => F64(speck.place.x) / 128.0)
    for slice, count in reading.slices(kind) {
      expect count == places.count(mm => 20.0 * F64(slice) <= mm < 20.0 * F64(slice + 1))
    }
  }
}

test "a ring that's held in the middle for a second makes half a pass, by hand" {
  set_time_limit(2m)
  var world = world_at_a_new_slab()
  world.grab(60)
  expect run_for(edit world, 1s) == []
  world.let_go()
  reading = next_reading(edit world)
  expect reading.passes == 0.5 and reading.is_by_hand and reading.band == :steady(24)
  expect reading.has_no_k(:by_hand)
  expect not sweep(edit world).is_by_hand
}

test "a slider that's moved and put back is mixed, for that melt alone" (is_stopped: Bool) {
  set_time_limit(2m)
  var world = world_at_a_new_slab()
  (moved, motor, band) = each(
    (sliders(band: 32), Dial.steady(12), Dial.mixed),
    (sliders(motor: 14), Dial.mixed, Dial.steady(24)),
  )
  world.send_ring()
  expect run_for(edit world, 11s) == []
  if is_stopped { world.note_settings(moved) } else { world.step(moved) }
  reading = next_reading(edit world)
  expect reading.motor == motor and reading.band == band
  expect reading.has_no_k(if motor == :mixed { :mixed_motor } else { :mixed_band })

  next = sweep(edit world, sliders(motor: 28, band: 16))
  expect next.motor == :steady(28) and next.band == :steady(16)
}

test "a ring that's taken and let go between two steps of a melt was still held" {
  set_time_limit(2m)
  var world = world_at_a_new_slab()
  world.send_ring()
  expect run_for(edit world, 11s) == []
  world.grab(world.rail.rings[0].x)
  world.let_go()
  expect next_reading(edit world).is_by_hand
}

test "a slab that's thrown away in mid-melt gives no reading, and leaves nothing for the next" {
  set_time_limit(2m)
  var world = world_at_a_new_slab()
  world.grab(30)
  expect run_for(edit world, 3s) == []
  world.discard_slab()
  expect run_for(edit world, 2s) == []
  reading = sweep(edit world, sliders(motor: 18))
  expect reading.motor == :steady(18) and not reading.is_by_hand and reading.took(14.7)
  expect reading.fit(:copper) is :found(_, 24)
}

test "the autopilot's ten passes are one melt, whose length is the one that reaches the shelf" {
  set_time_limit(3m)
  var world = world_at_a_new_slab(), readings = List<Reading>()
  while world.shelf.recent.is_empty() {
    autopilot.act(edit world)
    if world.step(sliders()) is some(reading) { readings.push(reading) }
  }

  [reading] = readings else panic("there should be one reading")
  expect reading.passes == 10.0 and reading.took(76.7) and reading.has_no_k(:many_rings)
  expect reading.length(:fine) == world.shelf.recent[0].piece.millimeters()
}

test "a faster pass takes less time, and has a larger k" {
  set_time_limit(2m)
  (motor, seconds, least, most) = each((4, 665, 3, 6), (18, 147, 7, 12), (28, 94, 51, 100))
  var world = world_at_a_new_slab()
  reading = sweep(edit world, sliders(motor))
  expect reading.took(Tenths.units(seconds)) and least <= reading.k(:copper).units <= most
}

test "one ring gives one reading, with a k, however fast or wide it is" {
  set_time_limit(5m)
  settings = sliders(motor: each(4, 18, 40), band: each(16, 40))
  var world = world_at_a_new_slab()
  reading = sweep(edit world, settings)
  expect reading.passes == 1.0 and reading.fit(:gallium) is :found(_, _)
  expect run_for(edit world, 3s, settings) == []
}

test "the ring that the page opens with gives a k, if it's left alone" {
  set_time_limit(2m)
  var world = World(1)
  expect next_reading(edit world).fit(:copper) is :found(_, 24)
}

test "a ring that starts partway along gives no k, though the motor drove it" {
  set_time_limit(2m)
  var world = world_at_a_new_slab()
  world.grab(each(F32(8), F32(60)))
  world.let_go()
  reading = next_reading(edit world)
  expect not reading.is_by_hand and reading.has_no_k(:part_swept)
}

test "two rings that share one pool give no k, though they make just one pass" {
  set_time_limit(2m)
  var world = world_at_a_new_slab()
  world.send_ring()
  run_until(edit world, it => it.can_send(), sliders(band: 40))
  reading = sweep(edit world, sliders(band: 40))
  expect reading.passes == 1.0 and reading.has_no_k(:many_rings)
}

test "a second ring costs the first its k just if it reaches the slab before that has frozen" {
  set_time_limit(2m)
  is_early = each(true, false)
  var world = world_at_a_new_slab()
  world.send_ring()
  run_until(edit world, it => it.rail.rings[0].x >= (if is_early { 114 } else { 125 }))
  reading = sweep(edit world)
  if is_early {
    expect reading.passes == 2.0 and reading.has_no_k(:many_rings)
  } else {
    expect reading.passes == 1.0 and reading.fit(:copper) is :found(_, 24)
  }
}
