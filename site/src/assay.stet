// Finds the longest piece of a slab that's pure enough to keep.
import ./cells { columns, millimeters_per_column }
import ./impurity { Kind }
import ./slab { Speck }

// Each speck stands for one atom in a column of this many.
pub const atoms_per_column = 10_000

// `limit` is the most specks that a piece may have for each of its columns, on average.
pub table Purity | title: Str | limit: Size {
  fair           | "99.9%"    | 10
  fine           | "99.97%"   | 3
  superb         | "99.99%"   | 1
}

// A line between two columns, or an end of the slab.
pub type Cut = Int where 0 <= it <= columns

// The columns from `from` up to `to`, which isn't included.
pub data Piece { from: Cut, to: Cut } where from < to

pub fn Piece.length(self) -> Int { @to - @from }

pub fn Piece.millimeters(self) -> Int { @length() * millimeters_per_column }

pub fn Piece.holds(self, speck: Speck) -> Bool { @from <= speck.place.column() < @to }

pub spec fn is_pure(specks: [Speck], from: Int, to: Int, purity: Purity) -> Bool {
  specks.count(speck => from <= speck.place.column() < to) <= purity.limit * (to - from)
}

// A piece beats the mark if it's longer, or if it's as long and farther left.
spec fn beats(from: Int, to: Int, mark: Piece?) -> Bool {
  piece = mark else return from < to
  to - from > piece.to - piece.from or (to - from == piece.to - piece.from and from < piece.from)
}

// The mark is pure enough, and no piece that beats it is. There's no mark only if no piece at all
// is.
pub spec fn is_best(mark: Piece?, specks: [Speck], purity: Purity) -> Bool {
  (if mark is some(piece) { is_pure(specks, piece.from, piece.to, purity) } else { true })
    and every from in 0..=columns {
      every to in 0..=columns {
        not beats(from, to, mark) or not is_pure(specks, from, to, purity)
      }
    }
}

// Of two that are equally long, this gives the one on the left.
pub fn longest_pure_piece(specks: [Speck], purity: Purity) -> Piece? {
  claim is_best(result, specks, purity)

  longest_within(counts_before(specks), purity.limit)
}

// The piece that would be marked if this kind were the only impurity.
pub fn longest_piece_alone(specks: [Speck], kind: Kind, purity: Purity) -> Piece? {
  claim is_best(result, specks.filter(speck => speck.kind == kind), purity)

  longest_pure_piece(specks.filter(speck => speck.kind == kind), purity)
}

// How many specks are to the left of each cut.
fn counts_before(specks: [Speck]) -> List<Int> {
  claim result.size == columns + 1
  claim every cut in 0..=columns {
    result[cut] == specks.count(speck => speck.place.column() < cut)
  }

  var in_column = List.filled(columns, 0)
  for speck in specks { in_column[speck.place.column()] += 1 }

  var before: List<Int> = [0]
  for column in 0..columns { before.push(before[column] + in_column[column]) }
  before
}

// A dirty column may be worth keeping for the clean ones beyond it, so every piece is tried.
fn longest_within(before: [Int], limit: Size) -> Piece? {
  require before.size == columns + 1
  claim if result is some(piece) {
    before[piece.to] - before[piece.from] <= limit * piece.length()
  }

  claim every from in 0..=columns {
    every to in from..=columns {
      not beats(from, to, result) or before[to] - before[from] > limit * (to - from)
    }
  }

  var best: Piece? = none
  for from in 0..columns {
    invariant if best is some(piece) { piece.from < from }

    for to in from + 1..=columns {
      is_longer = to - from > (best?.length() else 0)
      if is_longer and before[to] - before[from] <= limit * (to - from) {
        best = Piece { from, to }
      }
    }
  }

  best
}
