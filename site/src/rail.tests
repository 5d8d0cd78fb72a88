fn run_for(edit rail: Rail, seconds: Int) {
  for _ in 0..seconds * 60 { rail.step(6) }
}

fn places(rail: Rail) -> List<Int> { rail.rings.map(ring => ring.x.round().to_int_clamped()) }

test "the motor carries a ring along the slab and off its far end" {
  var rail = Rail()
  rail.send()
  rail.send()
  run_for(edit rail, 10)
  expect places(rail) == [48]
  run_for(edit rail, 15)
  expect rail.rings.is_empty()
}

test "a held ring follows the hand either way, and goes on by motor once it's let go" {
  var rail = Rail()
  rail.grab(60)
  rail.pull(30)
  run_for(edit rail, 5)
  expect places(rail) == [30]
  rail.let_go()
  run_for(edit rail, 5)
  expect places(rail) == [60]
}

test "a grab near a ring takes that ring, and one elsewhere adds another" {
  var rail = Rail()
  rail.grab(60)
  rail.grab(65)
  expect places(rail) == [60]
  rail.grab(20)
  expect places(rail) == [20, 60]
  expect rail.rings.map(ring => ring.is_held) == [true, false]
}

test "a held ring shoves the one behind it" {
  var rail = Rail()
  rail.grab(40)
  rail.grab(70)
  rail.pull(25)
  run_for(edit rail, 6)
  expect places(rail) == [15, 25]
}

test "a ring that's shoved is as hurried as the one that shoves it" {
  var rail = Rail()
  rail.grab(40)
  rail.grab(30)
  rail.pull(120)
  run_for(edit rail, 2)
  expect rail.rings.size == 2 and rail.rings.all(ring => ring.speed.is_near(26, 0.01))
}

test "a second press in the same step takes the ring that the first one closed" {
  var rail = Rail()
  rail.grab(60)
  rail.let_go()
  rail.grab(69)
  expect places(rail) == [60] and rail.rings[0].is_held
}

test "five rings that are closed in one step are spread out from the held one, and a sixth is refused" {
  var rail = Rail()
  for x in [F32(50), 59.5, 31, 69, 40.5] { rail.grab(x) }
  rail.send()
  rail.grab(100)
  rail.pull(69)
  expect rail.rings.map(ring => ring.x) == [31, 40.5, 50, 59.5, 69]
  rail.step(6)
  expect places(rail) == [29, 39, 49, 59, 69]
}

// Only `steps` and `second` let time pass. So any number of the others can fall in one step, as
// they do while time is stopped. `grab_beside` presses close to where the hand was, to crowd the
// rings.
type Move = send | grab(u8) | grab_beside(i8) | pull(u8) | let_go | steps(Few) | second
type Few = Int where 1 <= it <= 10
type MotorSpeed = Int where 2 <= it <= 20

fn step_and_check(edit rail: Rail, speed: MotorSpeed, steps: Int) {
  for _ in 0..steps {
    before = rail.rings
    rail.step(F32(speed))
    expect rail.rings.size <= before.size
    expect rail.rings.count(ring => ring.is_held) == before.count(ring => ring.is_held)
    for index in 1..rail.rings.size {
      expect rail.rings[index].x - rail.rings[index - 1].x > spacing - 0.01
    }

    // A ring that leapt would leave its band to freeze. Four that are too close can shove it a cell
    // each.
    for index, ring in before {
      if index < rail.rings.size {
        moved = rail.rings[index].x - ring.x
        expect moved.abs() < 5

        // The lamp and the coach go by this.
        expect rail.rings[index].speed.is_near(moved * 60, 0.01)
      } else {
        expect ring.x > finish - 5
      }
    }
  }
}

test "whatever the hand does, the rings stay few, in order and apart, and give their true speeds" (
  moves: List<Move>,
  speed: MotorSpeed,
) {
  var rail = Rail()
  for move in moves {
    match move {
      :send => rail.send()
      :grab(x) => rail.grab(F32(x) - 60)
      :grab_beside(tenths) => rail.grab(rail.hand + F32(tenths) / 10)
      :pull(x) => rail.pull(F32(x) - 60)
      :let_go => rail.let_go()
      :steps(count) => step_and_check(edit rail, speed, count)
      :second => step_and_check(edit rail, speed, 60)
    }

    expect rail.rings.size <= ring_limit and rail.rings.count(ring => ring.is_held) <= 1
    for index in 1..rail.rings.size {
      expect rail.rings[index].x - rail.rings[index - 1].x >= reach
    }
  }

  // The saw waits for this.
  rail.let_go()
  step_and_check(edit rail, speed, 200 * 60 / speed)
  expect rail.rings.is_empty()
}
