// Moves a ring to the middle of the slab, over three seconds.
fn heated(speed: F32, band_in_cells: F32) -> Heat {
  var heat = Heat()
  for step in -180..=0 {
    heat.step([Ring { x: 60 + F32(step) * step_seconds * speed, power: 1 }], band_in_cells)
  }

  heat
}

fn molten_columns(heat: Heat, row: Row) -> List<Int> {
  List.filled_by(columns, column => Int(column)).filter(column => heat.melts(cell_at(column, row)))
}

test "a ring that stands still melts a band of the chosen width, centered on it" {
  half = each(4, 6, 10)
  molten = molten_columns(heated(0, F32(2 * half)), 5)
  expect molten == List.filled_by(2 * half, k => 60 - half + k)
}

test "the band is narrowest at the core" {
  heat = heated(0, 12)
  expect 0 < molten_columns(heat, 12).size < molten_columns(heat, 0).size
}

test "the band freezes within a second of losing its ring" {
  var heat = heated(0, 12)
  for _ in 0..60 { heat.step([], 12) }
  expect heat.temperatures.all(temperature => temperature < melting_point)
}

test "the crystal grows as fast as the ring travels" {
  speed = F32(each(3, 8, 18))
  heat = heated(speed, 12)
  expect heat.growth_speed(molten_columns(heat, 12)[0], 12).is_near(speed, speed * 0.1)
}
