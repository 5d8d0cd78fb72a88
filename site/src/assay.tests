import ./cells { Place, steps_per_cell }
import ./slab { Slab }

fn specks_by(count_in: fn(Int) -> Int) -> List<Speck> {
  var specks = List<Speck>()
  for column in 0..columns {
    place = Place { x: column * steps_per_cell, y: 0 }
    for _ in 0..count_in(column) { specks.push(Speck { kind: :copper, place }) }
  }

  specks
}

test "each purity's title is the share of atoms that its limit leaves clean" (purity: Purity) {
  percent = F64(atoms_per_column - purity.limit) / F64(atoms_per_column / 100)
  expect purity.title == "{percent}%"
}

test "a spotless slab is kept whole, and none of a raw one is" (purity: Purity) {
  expect longest_pure_piece([], purity) == Piece { from: 0, to: 120 }
  expect longest_pure_piece(Slab(1).specks, purity) is none
}

test "a piece that's exactly at the limit is kept" {
  expect longest_pure_piece(specks_by(_ => 3), :fine) == Piece { from: 0, to: 120 }
  expect longest_pure_piece(specks_by(_ => 4), :fine) is none
}

test "a stripe is kept if the clean crystal around it makes up for it" {
  specks = specks_by(column => match column {
    40 => 100
    20..=79 => 0
    else => 200
  })

  expect longest_pure_piece(specks, :fine) == Piece { from: 20, to: 80 }
  expect longest_pure_piece(specks, :superb) == Piece { from: 41, to: 80 }
}

test "a tie goes to the piece on the left" {
  specks = specks_by(column => if column is 7 | 119 { 0 } else { 30 })
  expect longest_pure_piece(specks, :fine) == Piece { from: 7, to: 8 }
}

test "a tie goes to the left even if the two overlap, and the right one is cleaner" {
  specks = specks_by(column => match column {
    49 => 30
    50..=58 => 0
    59 => 4
    else => 200
  })

  expect longest_pure_piece(specks, :fine) == Piece { from: 49, to: 59 }
}

test "the longer of two clean stretches is marked, or the left one if they're as long" {
  (left, right) = (each(1, 2, 30, 59), each(1, 2, 30, 59))
  specks = specks_by(column => if left <= column < 120 - right { 200 } else { 0 })
  expected = if right > left {
    Piece { from: 120 - right, to: 120 }
  } else {
    Piece { from: 0, to: left }
  }

  expect longest_pure_piece(specks, :superb) == expected
}
