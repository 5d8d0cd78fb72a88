// Chooses the one piece that's bracketed.
import ./assay { Piece, is_best, longest_piece_alone }
import ./impurity { Kind }
import ./world { World }

// `alone` is the one impurity that the piece was judged by, or none if the piece is the mark.
pub data Bracket { alone: Kind?, piece: Piece? }

pub fn Bracket.new(world: World, spotlight: Kind?) -> Bracket {
  claim result.alone == if world.phase is :sawing | :shelving { none } else { spotlight }
  claim if result.alone is some(kind) {
    is_best(
      result.piece,
      world.furnace.slab.specks.filter(speck => speck.kind == kind),
      world.purity,
    )
  } else {
    result.piece == world.mark
  }

  // Nobody is shown one piece while the saw cuts another.
  claim if world.phase == :sawing { result.piece == world.mark }

  // Leaving two impurities out never makes a slab look worse than it is.
  claim (result.piece?.length() else 0) >= (world.mark?.length() else 0)

  if spotlight is some(kind) and not world.is_cutting() {
    piece = longest_piece_alone(world.furnace.slab.specks, kind, world.purity)
    return Bracket { alone: kind, piece }
  }

  Bracket { alone: none, piece: world.mark }
}

// How many specks of one kind are in the piece, whichever kind that was judged by.
pub fn Bracket.count(self, world: World, kind: Kind) -> Size? {
  claim (result is none) == (@piece is none)
  claim if @piece is some(piece) {
    result == world.furnace.slab.specks.count(
      speck => speck.kind == kind and piece.from <= speck.place.column() < piece.to
    )
  }

  piece = try @piece
  world.furnace.slab.specks.count(speck => speck.kind == kind and piece.holds(speck))
}

pub fn Bracket.label(self) -> Text {
  match (@alone, @piece) {
    (some(kind), some(piece)) => "{kind.title} alone: {piece.millimeters()} mm"
    (some(kind), none) => "{kind.title} alone: nothing yet"
    (none, some(piece)) => "Keep {piece.millimeters()} mm"
    (none, none) => "Nothing is pure enough yet"
  }
}
