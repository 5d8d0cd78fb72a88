import ./cells { Column, Place, steps_per_cell }
import ./slab { Slab }

fn specks_by(count_in: fn(Int) -> Int, kind: Kind = :copper) -> List<Speck> {
  var specks = List<Speck>()
  for column in 0..columns {
    place = Place { x: column * steps_per_cell, y: 0 }
    for _ in 0..count_in(column) { specks.push(Speck { kind, place }) }
  }

  specks
}

test "each purity's title is the share of atoms that its limit leaves clean" (purity: Purity) {
  percent = F64(atoms_per_column - purity.limit) / F64(atoms_per_column / 100)
  expect purity.title == "{percent}%"
}

test "a spotless slab is kept whole, and none of a raw one is" (purity: Purity) {
  expect longest_pure_piece([], purity) == Piece { from: 0, to: 120 }
  expect longest_pure_piece(Slab(1).specks, purity) is none
}

test "a piece that's exactly at the limit is kept" {
  expect longest_pure_piece(specks_by(_ => 3), :fine) == Piece { from: 0, to: 120 }
  expect longest_pure_piece(specks_by(_ => 4), :fine) is none
}

test "a stripe is kept if the clean crystal around it makes up for it" {
  specks = specks_by(column => match column {
    40 => 100
    20..=79 => 0
    else => 200
  })

  expect longest_pure_piece(specks, :fine) == Piece { from: 20, to: 80 }
  expect longest_pure_piece(specks, :superb) == Piece { from: 41, to: 80 }
}

test "a tie goes to the piece on the left" {
  specks = specks_by(column => if column is 7 | 119 { 0 } else { 30 })
  expect longest_pure_piece(specks, :fine) == Piece { from: 7, to: 8 }
}

test "a tie goes to the left even if the two overlap, and the right one is cleaner" {
  specks = specks_by(column => match column {
    49 => 30
    50..=58 => 0
    59 => 4
    else => 200
  })

  expect longest_pure_piece(specks, :fine) == Piece { from: 49, to: 59 }
}

test "the longer of two clean stretches is marked, or the left one if they're as long" {
  (left, right) = (each(1, 2, 30, 59), each(1, 2, 30, 59))
  specks = specks_by(column => if left <= column < 120 - right { 200 } else { 0 })
  expected = if right > left {
    Piece { from: 120 - right, to: 120 }
  } else {
    Piece { from: 0, to: left }
  }

  expect longest_pure_piece(specks, :superb) == expected
}

// Adds the other two impurities, either scattered as in a raw slab or all heaped in one column.
fn among_the_others(specks: List<Speck>, heap: Column?) -> List<Speck> {
  others = Slab(1).specks.filter(speck => speck.kind != specks[0].kind)
  column = heap else return others + specks
  specks + others.map(speck => Speck { ..speck, place: Place { x: column * steps_per_cell, y: 0 } })
}

test "copper alone takes in as much of its dirty end as each purity allows" (heap: Column?) {
  specks = among_the_others(specks_by(column => if column >= 110 { 200 } else { 0 }), heap)
  expect longest_piece_alone(specks, :copper, :fair) == Piece { from: 0, to: 230 / 2 }
  expect longest_piece_alone(specks, :copper, :fine) == Piece { from: 0, to: 222 / 2 }
  expect longest_piece_alone(specks, :copper, :superb) == Piece { from: 0, to: 220 / 2 }
}

test "boron alone in the middle gives the left half, or the whole slab" (heap: Column?) {
  boron = specks_by(column => if column is 59 | 60 { 150 } else { 0 }, kind: :boron)
  specks = among_the_others(boron, heap)
  expect longest_piece_alone(specks, :boron, :superb) == Piece { from: 0, to: 118 / 2 }
  expect longest_piece_alone(specks, :boron, :fine) == Piece { from: 0, to: 240 / 2 }
}

test "gallium alone keeps its first column until that has one speck too many" (heap: Column?) {
  (first, from) = each((119, 0), (120, 1))
  gallium = specks_by(
    column => if column == 0 { first } else if column == 119 { 1600 - first } else { 0 },
    kind: :gallium,
  )

  expect longest_piece_alone(among_the_others(gallium, heap), :gallium, :superb)
    == Piece { from, to: 238 / 2 }
}
