// What Saw it off does, by its button or its key. The saw goes by the mark, so a person can start
// it only while that's the piece in the bracket.
import ./bracket { Bracket }
import ./impurity { Kind }
import ./world { World }

pub fn press(edit world: World, edit spotlight: Kind?) {
  // Nobody sets the saw going while they're shown some other piece.
  claim identical(world, old world) or Bracket(old world, old spotlight).piece == world.mark

  // While it's unavailable it does nothing. Otherwise it shows all three, or saws if they were on
  // view.
  claim spotlight == if old world.can_saw() { none } else { old spotlight }
  claim if old world.can_saw() and old spotlight is none {
    world.phase == :cooling
  } else {
    identical(world, old world)
  }

  if not world.can_saw() { return }
  if spotlight is none { world.saw() } else { spotlight = none }
}
