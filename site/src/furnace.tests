import ./assay { Purity, longest_pure_piece }
import ./cells { cell_count, columns, rows }
import ./impurity { Kind }
import ./rail { Rail }
import ./settings { Settings }

// Sends rings along a new slab, one behind another, and waits for it to freeze.
fn swept(passes: Int, motor: Int) -> Furnace {
  settings = Settings { motor, band: 24 }
  var furnace = Furnace(1), rail = Rail(), sent = 0
  while sent < passes or not rail.rings.is_empty() or not furnace.slab.is_solid() {
    if sent < passes and rail.head_start() > 36 {
      rail.send()
      sent += 1
    }

    rail.step(settings.speed_in_cells())
    furnace.step(rail.rings, settings.band_in_cells())
  }

  furnace
}

// The percentage of a kind's specks that are in these columns.
fn Furnace.share(self, kind: Kind, from: Int, to: Int) -> Int {
  count = @slab.specks.count(speck => speck.kind == kind and from <= speck.place.column() < to)
  count * 100 / kind.supply
}

// Three raw columns have about 100 specks, and single ones vary too much by chance to go by. This
// counts the places where a clean stretch is followed by a dense one, leaving out the dirty end.
fn Furnace.stripes(self) -> Int {
  var stripes = 0, was_clean = false
  for column in 0..100 {
    count = @slab.specks.count(speck => column <= speck.place.column() < column + 3)
    if count > 140 and was_clean { stripes += 1 }
    was_clean = count < 60 or (was_clean and count <= 140)
  }

  stripes
}

test "a calm pass herds copper to the far end, and gallium less well, and leaves no stripes" {
  furnace = swept(passes: 1, motor: 12)
  expect furnace.passes() == 1 and furnace.stripes() == 0
  expect furnace.share(:copper, 108, columns) > 60
  expect 44 < furnace.share(:gallium, 108, columns) < 57
}

test "several passes gather boron at the near end, and clear the middle" {
  furnace = swept(passes: 4, motor: 12)
  expect furnace.passes() == 4
  expect furnace.share(:boron, 0, 12) > 30 and furnace.share(:boron, 100, columns) == 0
  expect furnace.share(:copper, 0, 80) < 2
  for kind in Kind.all { expect furnace.share(kind, 0, columns) == 100 }
}

test "a hurried pass leaves stripes, and herds little" {
  furnace = swept(passes: 1, motor: 36)
  expect furnace.stripes() >= 8
  expect furnace.share(:copper, 108, columns) < 20
}

test "a slower pass cleans better" {
  (slow, fast) = (swept(passes: 1, motor: 6), swept(passes: 1, motor: 16))
  expect slow.share(:copper, 0, 60) < fast.share(:copper, 0, 60) - 4
}

// Lowers a ring on one place for two seconds, and waits for its band to freeze.
fn Furnace.melt_once(edit self, x: F32) {
  for _ in 0..120 { @step([Ring { x, power: 1 }], 12) }
  while not @heat.is_cold() { @step([], 12) }
}

test "a pass is one slab's worth of refreezing, even if it's all in one place" {
  var furnace = Furnace(1)

  // Each of these bands is close to a tenth of the slab.
  for _ in 0..9 { furnace.melt_once(60) }
  expect furnace.passes() == 0
  for _ in 0..2 { furnace.melt_once(60) }
  expect furnace.passes() == 1
}

test "a ring that stands still stirs its band, and moves nothing outside it" {
  var furnace = Furnace(2)
  for _ in 0..300 { furnace.step([Ring { x: 60, power: 1 }], 12) }
  for id, before in Furnace(2).slab.specks {
    after = furnace.slab.specks[id]
    if 53 <= before.place.column() < 67 {
      expect 53 <= after.place.column() < 67
    } else {
      expect after == before
    }

    if 56 <= before.place.column() < 64 { expect after != before }
  }
}

// A ring that stands still is the slowest of all, so it shows up any drift in the currents.
test "the currents keep the specks as thick at the edges of a pool as inside it" {
  set_time_limit(2m)
  (x, band_in_cells) = (F32(each(1, 60, 119)), F32(each(8, 13, 20)))
  var furnace = Furnace(1), visits = List.filled(cell_count, 0)
  for step in 0..3000 {
    furnace.step([Ring { x, power: 1 }], band_in_cells)
    if step < 300 { continue }
    for speck in furnace.slab.specks { visits[speck.place.cell()] += 1 }
  }

  pool = List.filled_by(cell_count, cell => Int(cell)).filter(cell => furnace.slab.molten[cell])
  even_share = pool.sum(cell => visits[cell]) / pool.size
  for cell in pool { expect even_share / 2 < visits[cell] < even_share * 2 }
}

test "the currents don't pile specks against the end of the slab" {
  var furnace = Furnace(1)
  for _ in 0..600 { furnace.step([Ring { x: 118, power: 1 }], 20) }
  expect furnace.slab.specks.count(speck => speck.place.column() == columns - 1) < 60
}

// ## Trials
// A student takes a new slab and sends rings one at a time, letting it freeze after each.

fn Furnace.send_ring(edit self, motor: Int, band: Int) {
  settings = Settings { motor, band }
  var rail = Rail()
  rail.send()
  while not rail.rings.is_empty() or not @slab.is_solid() {
    rail.step(settings.speed_in_cells())
    @step(rail.rings, settings.band_in_cells())
  }
}

// How many specks of a kind are still in the left half.
fn Furnace.left_behind(self, kind: Kind) -> Int {
  @slab.specks.count(speck => speck.kind == kind and speck.place.column() < columns / 2)
}

// Of the specks in the left 180 mm, the percentage in the quarter of the height from this row down.
fn Furnace.streak(self, top: Int) -> F64 {
  specks = @slab.specks.filter(speck => speck.place.column() < 90)
  100.0 * F64(specks.count(speck => top <= speck.place.row() < top + 6)) / F64(specks.size)
}

// Five slabs that are swept alike. Their figures are averaged.
type Trial { furnaces: List<Furnace> }

// Two trials may differ by this many specks for no reason.
const chance = 40.0

fn Trial.new(motor: Int, band: Int, passes: Int = 1) -> Trial {
  var trial = Trial { furnaces: List.filled_by(5, slab => Furnace(slab + 1)) }
  trial.sweep(motor, band, passes)
  trial
}

fn Trial.sweep(edit self, motor: Int, band: Int, passes: Int) {
  for edit furnace in @furnaces {
    for _ in 0..passes { furnace.send_ring(motor, band) }
  }
}

fn Trial.average(self, figure: fn(Furnace) -> Int) -> F64 {
  F64(@furnaces.sum(figure)) / F64(@furnaces.size)
}

fn Trial.left_behind(self, kind: Kind) -> F64 { @average(furnace => furnace.left_behind(kind)) }

fn Trial.marked(self, purity: Purity) -> F64 {
  @average(furnace => longest_pure_piece(furnace.slab.specks, purity)?.millimeters() else 0)
}

test "with a 16 mm band, 4 mm/s cleans as well as 12 mm/s, and better than 18 mm/s" {
  set_time_limit(3m)
  slowest = Trial(motor: 4, band: 16).left_behind(:copper)
  expect slowest <= Trial(motor: 12, band: 16).left_behind(:copper) + chance
  expect slowest < Trial(motor: 18, band: 16).left_behind(:copper)
}

test "with a 24 mm band, 4 mm/s cleans as well as 8 mm/s" {
  set_time_limit(3m)
  slower = Trial(motor: 4, band: 24).left_behind(:copper)
  expect slower <= Trial(motor: 8, band: 24).left_behind(:copper) + chance
}

test "a wide band carries more at first" {
  set_time_limit(3m)
  wide = Trial(motor: 12, band: 40).left_behind(:copper)
  expect wide < Trial(motor: 12, band: 16).left_behind(:copper)
}

test "a narrow band gets cleaner in the end" {
  set_time_limit(15m)
  narrow = Trial(motor: 12, band: 16, passes: 24).marked(:fine)
  expect narrow > Trial(motor: 12, band: 40, passes: 24).marked(:fine)
}

test "at each corner of the green settings, one pass refines and three leave a long piece" {
  set_time_limit(5m)
  (motor, band) = (each(4, 18), each(16, 40))
  var trial = Trial(motor, band)
  expect trial.left_behind(:copper) < 500.0
  trial.sweep(motor, band, 2)
  expect trial.marked(:fair) >= 150.0
}

test "the widest band at the fastest green speed leaves no streak along the middle" {
  set_time_limit(3m)
  for furnace in Trial(motor: 18, band: 40).furnaces { expect furnace.streak(9) <= 40.0 }
}

test "36 mm/s leaves stripes and more copper than 18 mm/s, which leaves no stripes" {
  set_time_limit(3m)
  (hurried, calm) = (Trial(motor: 36, band: 24), Trial(motor: 18, band: 24))
  expect hurried.furnaces.all(furnace => furnace.stripes() >= 8)
  expect calm.furnaces.all(furnace => furnace.stripes() == 0)
  expect hurried.left_behind(:copper) > calm.left_behind(:copper)
}

test "stripes begin well below the motor's top speed" {
  set_time_limit(3m)
  expect Trial(motor: 28, band: 24).average(furnace => furnace.stripes()) >= 8.0
}

test "after many passes the dirty end is still a length of the slab" {
  set_time_limit(3m)
  var furnace = Furnace(1)
  for _ in 0..8 { furnace.send_ring(motor: 12, band: 16) }
  expect furnace.share(:copper, 100, columns) > 95 and furnace.share(:copper, 115, columns) < 50
}

// Tries each Motor setting with each Band, and lists the trials that teach zone refining wrongly.
// slow/every_setting.sh calls this too.
fn wrong_lessons(motors: [Int], bands: [Int]) -> List<Text> {
  var trials = Map<(Int, Int), Trial>(), wrong = List<Text>()
  for motor in motors {
    for band in bands { trials[(motor, band)] = Trial(motor, band) }
  }

  for setting, trial in trials {
    name = "{setting.0} mm/s with {setting.1} mm"
    if trial.left_behind(:copper) >= 500.0 { wrong.push("{name} hardly refines") }
    for rival, other in trials {
      is_slower_or_wider = setting.0 <= rival.0 and setting.1 >= rival.1
      for kind in [Kind.copper, :gallium] {
        if is_slower_or_wider and trial.left_behind(kind) > other.left_behind(kind) + chance {
          wrong.push("{name} leaves more {kind.name} than {rival.0} mm/s with {rival.1} mm")
        }
      }
    }
  }

  wrong
}

test "while the lamp is green, going slower or widening the band never cleans worse" {
  set_time_limit(15m)
  expect wrong_lessons([4, 8, 12, 18], [16, 22, 30, 40]) == []
}

// The sliders move 2 at a time.
type GreenMotor = Int where 4 <= it <= 18 and it % 2 == 0
type Band = Int where 16 <= it <= 40 and it % 2 == 0

test "any green pass carries off most of the copper, less of the gallium, and leaves no marks" (
  seed: u16,
  motor: GreenMotor,
  band: Band,
) {
  set_time_limit(2m)
  raw = Furnace(seed)
  var furnace = copy raw
  furnace.send_ring(motor, band)
  percent_left =
    [Kind.copper, :gallium].map(kind => furnace.left_behind(kind) * 100 / raw.left_behind(kind))
  expect percent_left[0] < 50 and percent_left[0] < percent_left[1]
  expect furnace.stripes() == 0
  for top in 0..=rows - 6 { expect furnace.streak(top) <= 40.0 }
}
