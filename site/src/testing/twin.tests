// A second world that's given the same slab and the same moves as the page's, and so can say
// exactly what the page should show.
import ../impurity { Kind }
import ./viewer { Viewer }
import ../world { World }

// This goes by the specks' places, and not by the functions that the page calls.
fn count_between(twin: World, kind: Kind, from: Int, to: Int) -> Int {
  twin.furnace.slab.specks.count(
    speck => speck.kind == kind and from * 256 <= speck.place.x < to * 256
  )
}

// The mark's label has the length and the place of the twin's piece, and the legend has its counts.
pub fn expect_same_piece(viewer: Viewer, twin: World) {
  piece = twin.mark else panic("the twin has nothing marked")
  expect viewer.bracketed_length() == 2 * (piece.to - piece.from)
  expect viewer.place_of(".mark").is_near(F64(piece.from + piece.to) / 2.0, 0.25)
  expect_counts(viewer, twin, piece.from, piece.to)
}

fn expect_counts(viewer: Viewer, twin: World, from: Int, to: Int) {
  counts = [Kind.copper, :gallium, :boron].map(kind => count_between(twin, kind, from, to))
  expect viewer.text(".entry small")
    == counts.map(count => "{count.with_commas()} in the piece").join(" | ")
}

// Tries the longest pieces first, and those on the left first.
fn first_pure_piece(twin: World, kind: Kind) -> (Int, Int)? {
  counts = List.filled_by(120, column => count_between(twin, kind, column, column + 1))
  for length in reverse 1..=120 {
    for from in 0..=120 - length {
      if counts[from..from + length].sum() <= twin.purity.limit * length { return (from, length) }
    }
  }

  none
}

pub fn expect_same_piece_alone(viewer: Viewer, twin: World, kind: Kind) {
  if first_pure_piece(twin, kind) is some((from, length)) {
    expect viewer.text(".mark") == "{kind.title} alone: {2 * length} mm"
    expect viewer.place_of(".mark").is_near(F64(from) + F64(length) / 2.0, 0.25)
    expect_counts(viewer, twin, from, from + length)
  } else {
    expect viewer.text(".entry small") == "no piece yet | no piece yet | no piece yet"
    expect viewer.text(".mark") == "{kind.title} alone: nothing yet"
  }
}
