import ./cells { columns }
import ./impurity { Kind }
import ./rail { Rail }

// Sends rings along a new slab, one behind another, and waits for it to freeze.
fn swept(passes: Int, speed: F32) -> Furnace {
  var furnace = Furnace(1), rail = Rail(), sent = 0
  while sent < passes or not rail.rings.is_empty() or not furnace.slab.is_solid() {
    if sent < passes and rail.head_start() > 36 {
      rail.send()
      sent += 1
    }

    rail.step(speed)
    furnace.step(rail.rings, 12)
  }

  furnace
}

// The percentage of a kind's specks that are in these columns.
fn Furnace.share(self, kind: Kind, from: Int, to: Int) -> Int {
  count = @slab.specks.count(speck => speck.kind == kind and from <= speck.place.column() < to)
  count * 100 / kind.supply
}

// Three raw columns have about 100 specks, and single ones vary too much by chance to go by. This
// counts the places where a clean stretch is followed by a dense one, leaving out the dirty end.
fn Furnace.stripes(self) -> Int {
  var stripes = 0, was_clean = false
  for column in 0..100 {
    count = @slab.specks.count(speck => column <= speck.place.column() < column + 3)
    if count > 140 and was_clean { stripes += 1 }
    was_clean = count < 60 or (was_clean and count <= 140)
  }

  stripes
}

test "a calm pass herds copper to the far end, and gallium less well, and leaves no stripes" {
  furnace = swept(1, 6)
  expect furnace.passes() == 1 and furnace.stripes() == 0
  expect furnace.share(:copper, 108, columns) > 35
  expect 17 < furnace.share(:gallium, 108, columns) < 30
}

test "several passes gather boron at the near end, and clear the middle" {
  furnace = swept(4, 6)
  expect furnace.passes() == 4
  expect furnace.share(:boron, 0, 12) > 30 and furnace.share(:boron, 100, columns) == 0
  expect furnace.share(:copper, 0, 80) < 2
  for kind in Kind.all { expect furnace.share(kind, 0, columns) == 100 }
}

test "a hurried pass leaves stripes, and herds little" {
  furnace = swept(1, 18)
  expect furnace.stripes() >= 8
  expect furnace.share(:copper, 108, columns) < 20
}

test "a slower pass cleans better" {
  expect swept(1, 3).share(:copper, 0, 60) < swept(1, 8).share(:copper, 0, 60) - 4
}

test "a ring that stands still stirs its band, and moves nothing outside it" {
  var furnace = Furnace(2)
  for _ in 0..300 { furnace.step([Ring { x: 60, power: 1 }], 12) }
  for id, before in Furnace(2).slab.specks {
    after = furnace.slab.specks[id]
    if 53 <= before.place.column() < 67 {
      expect 53 <= after.place.column() < 67
    } else {
      expect after == before
    }

    if 56 <= before.place.column() < 64 { expect after != before }
  }
}

test "the currents don't pile specks against the end of the slab" {
  var furnace = Furnace(1)
  for _ in 0..600 { furnace.step([Ring { x: 118, power: 1 }], 20) }
  expect furnace.slab.specks.count(speck => speck.place.column() == columns - 1) < 60
}
