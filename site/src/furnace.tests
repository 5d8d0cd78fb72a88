import ./assay { Purity, longest_pure_piece, millimeters_per_column }
import ./cells { columns }
import ./impurity { Kind }
import ./rail { Rail }

// Sends rings along a new slab, one behind another, and waits for it to freeze.
fn swept(passes: Int, speed: F32) -> Furnace {
  var furnace = Furnace(1), rail = Rail(), sent = 0
  while sent < passes or not rail.rings.is_empty() or not furnace.slab.is_solid() {
    if sent < passes and rail.head_start() > 36 {
      rail.send()
      sent += 1
    }

    rail.step(speed)
    furnace.step(rail.rings, 12)
  }

  furnace
}

// The percentage of a kind's specks that are in these columns.
fn Furnace.share(self, kind: Kind, from: Int, to: Int) -> Int {
  count = @slab.specks.count(speck => speck.kind == kind and from <= speck.place.column() < to)
  count * 100 / kind.supply
}

// Three raw columns have about 100 specks, and single ones vary too much by chance to go by. This
// counts the places where a clean stretch is followed by a dense one, leaving out the dirty end.
fn Furnace.stripes(self) -> Int {
  var stripes = 0, was_clean = false
  for column in 0..100 {
    count = @slab.specks.count(speck => column <= speck.place.column() < column + 3)
    if count > 140 and was_clean { stripes += 1 }
    was_clean = count < 60 or (was_clean and count <= 140)
  }

  stripes
}

test "a calm pass herds copper to the far end, and gallium less well, and leaves no stripes" {
  furnace = swept(1, 6)
  expect furnace.passes() == 1 and furnace.stripes() == 0
  expect furnace.share(:copper, 108, columns) > 35
  expect 17 < furnace.share(:gallium, 108, columns) < 30
}

test "several passes gather boron at the near end, and clear the middle" {
  furnace = swept(4, 6)
  expect furnace.passes() == 4
  expect furnace.share(:boron, 0, 12) > 30 and furnace.share(:boron, 100, columns) == 0
  expect furnace.share(:copper, 0, 80) < 2
  for kind in Kind.all { expect furnace.share(kind, 0, columns) == 100 }
}

test "a hurried pass leaves stripes, and herds little" {
  furnace = swept(1, 18)
  expect furnace.stripes() >= 8
  expect furnace.share(:copper, 108, columns) < 20
}

test "a slower pass cleans better" {
  expect swept(1, 3).share(:copper, 0, 60) < swept(1, 8).share(:copper, 0, 60) - 4
}

test "a ring that stands still stirs its band, and moves nothing outside it" {
  var furnace = Furnace(2)
  for _ in 0..300 { furnace.step([Ring { x: 60, power: 1 }], 12) }
  for id, before in Furnace(2).slab.specks {
    after = furnace.slab.specks[id]
    if 53 <= before.place.column() < 67 {
      expect 53 <= after.place.column() < 67
    } else {
      expect after == before
    }

    if 56 <= before.place.column() < 64 { expect after != before }
  }
}

test "the currents don't pile specks against the end of the slab" {
  var furnace = Furnace(1)
  for _ in 0..600 { furnace.step([Ring { x: 118, power: 1 }], 20) }
  expect furnace.slab.specks.count(speck => speck.place.column() == columns - 1) < 60
}

// ## Trials
// A student takes a new slab and sends rings one at a time, letting it freeze after each. Speeds
// are in mm/s and bands in mm, as on the sliders.

fn Furnace.send_ring(edit self, speed: Int, band: Int) {
  var rail = Rail()
  rail.send()
  while not rail.rings.is_empty() or not @slab.is_solid() {
    rail.step(F32(speed) / F32(millimeters_per_column))
    @step(rail.rings, F32(band) / F32(millimeters_per_column))
  }
}

// How many specks of a kind are still in the left half.
fn Furnace.left_behind(self, kind: Kind) -> Int {
  @slab.specks.count(speck => speck.kind == kind and speck.place.column() < columns / 2)
}

// Of the specks in the left 180 mm, the percentage in the quarter of the height from this row down.
fn Furnace.streak(self, top: Int) -> F64 {
  specks = @slab.specks.filter(speck => speck.place.column() < 90)
  100.0 * F64(specks.count(speck => top <= speck.place.row() < top + 6)) / F64(specks.size)
}

// Five slabs that are swept alike. Their figures are averaged.
type Trial { furnaces: List<Furnace> }

// Two trials may differ by this many specks for no reason.
const chance = 40.0

fn Trial.new(speed: Int, band: Int, passes: Int = 1) -> Trial {
  var trial = Trial { furnaces: List.filled_by(5, slab => Furnace(slab + 1)) }
  trial.sweep(speed, band, passes)
  trial
}

fn Trial.sweep(edit self, speed: Int, band: Int, passes: Int) {
  for edit furnace in @furnaces {
    for _ in 0..passes { furnace.send_ring(speed, band) }
  }
}

fn Trial.average(self, figure: fn(Furnace) -> Int) -> F64 {
  F64(@furnaces.sum(figure)) / F64(@furnaces.size)
}

fn Trial.left_behind(self, kind: Kind) -> F64 { @average(furnace => furnace.left_behind(kind)) }

fn Trial.marked(self, purity: Purity) -> F64 {
  @average(furnace => longest_pure_piece(furnace.slab.specks, purity)?.millimeters() else 0)
}

test "with a 16 mm band, 4 mm/s cleans as well as 12 mm/s, and better than 18 mm/s" {
  set_time_limit(3m)
  slowest = Trial(speed: 4, band: 16).left_behind(:copper)
  expect slowest <= Trial(speed: 12, band: 16).left_behind(:copper) + chance
  expect slowest < Trial(speed: 18, band: 16).left_behind(:copper)
}

test "with a 24 mm band, 4 mm/s cleans as well as 8 mm/s" {
  set_time_limit(3m)
  slower = Trial(speed: 4, band: 24).left_behind(:copper)
  expect slower <= Trial(speed: 8, band: 24).left_behind(:copper) + chance
}

test "a wide band carries more at first" {
  set_time_limit(3m)
  wide = Trial(speed: 12, band: 40).left_behind(:copper)
  expect wide < Trial(speed: 12, band: 16).left_behind(:copper)
}

test "a narrow band gets cleaner in the end" {
  set_time_limit(15m)
  narrow = Trial(speed: 12, band: 16, passes: 24).marked(:fine)
  expect narrow > Trial(speed: 12, band: 40, passes: 24).marked(:fine)
}

test "at each corner of the green settings, one pass refines and three leave a long piece" {
  set_time_limit(5m)
  (speed, band) = (each(4, 18), each(16, 40))
  var trial = Trial(speed, band)
  expect trial.left_behind(:copper) < 500.0
  trial.sweep(speed, band, 2)
  expect trial.marked(:fair) >= 150.0
}

test "the widest band at the fastest green speed leaves no streak along the middle" {
  set_time_limit(3m)
  for furnace in Trial(speed: 18, band: 40).furnaces { expect furnace.streak(9) <= 40.0 }
}

test "36 mm/s leaves stripes and more copper than 18 mm/s, which leaves no stripes" {
  set_time_limit(3m)
  (hurried, calm) = (Trial(speed: 36, band: 24), Trial(speed: 18, band: 24))
  expect hurried.furnaces.all(furnace => furnace.stripes() >= 8)
  expect calm.furnaces.all(furnace => furnace.stripes() == 0)
  expect hurried.left_behind(:copper) > calm.left_behind(:copper)
}
