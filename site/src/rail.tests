fn run_for(edit rail: Rail, seconds: Int) {
  for _ in 0..seconds * 60 { rail.step(6) }
}

fn places(rail: Rail) -> List<Int> { rail.rings.map(ring => ring.x.round().to_int_clamped()) }

test "the motor carries a ring along the slab and off its far end" {
  var rail = Rail()
  rail.send()
  rail.send()
  run_for(edit rail, 10)
  expect places(rail) == [48]
  run_for(edit rail, 15)
  expect rail.rings.is_empty()
}

test "a held ring follows the hand either way, and goes on by motor once it's let go" {
  var rail = Rail()
  rail.grab(60)
  rail.pull(30)
  run_for(edit rail, 5)
  expect places(rail) == [30]
  rail.let_go()
  run_for(edit rail, 5)
  expect places(rail) == [60]
}

test "a grab near a ring takes that ring, and one elsewhere adds another" {
  var rail = Rail()
  rail.grab(60)
  rail.grab(65)
  expect places(rail) == [60]
  rail.grab(20)
  expect places(rail) == [20, 60]
  expect rail.rings.map(ring => ring.is_held) == [true, false]
}

test "a held ring shoves the one behind it" {
  var rail = Rail()
  rail.grab(40)
  rail.grab(70)
  rail.pull(25)
  run_for(edit rail, 6)
  expect places(rail) == [15, 25]
}

type Move = send | grab(u8) | pull(u8) | let_go

test "whatever the hand does, the rings stay few, in order and apart" (moves: List<Move>) {
  var rail = Rail()
  for move in moves {
    match move {
      :send => rail.send()
      :grab(x) => rail.grab(F32(x) - 60)
      :pull(x) => rail.pull(F32(x) - 60)
      :let_go => rail.let_go()
    }

    run_for(edit rail, 1)
    expect rail.rings.size <= most_rings and rail.rings.count(ring => ring.is_held) <= 1
    for index in 1..rail.rings.size {
      expect rail.rings[index].x - rail.rings[index - 1].x > spacing - 0.01
    }
  }
}
