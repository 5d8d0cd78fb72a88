// Where the slab is drawn as it arrives, and where its parts go once it has been cut.
import shading { Camera2d, Vec2, mix, smoothstep, vec2 }
import ../assay { Piece }
import ../world { World }
import ./layout { shelf_scale, shelf_y, slab_size, slot_x }

// A length of slab. A place in it is scaled, and then moved by `offset`.
pub data Part { from: F32, to: F32, offset: Vec2 = Vec2.zero(), scale: F32 = 1 }

// Through this camera, a part can be drawn as if it were still in the chucks.
pub fn Part.camera(self, camera: Camera2d) -> Camera2d {
  Camera2d { top_left: (camera.top_left - @offset) / @scale, size: camera.size / @scale }
}

// `drop` is a distance that's enough to take something out of sight.
pub fn parts_of(world: World, drop: F32) -> List<Part> {
  progress = world.progress()
  if world.phase == :shelving and world.mark is some(piece) {
    return cut_parts(piece, progress, drop)
  }

  height = if world.phase == :loading { drop * (1 - progress).powi(3) } else { 0 }
  [Part { from: 0, to: slab_size.x, offset: vec2(0, -height) }]
}

// The ends fall away, and then the piece glides to the shelf.
fn cut_parts(piece: Piece, progress: F32, drop: F32) -> List<Part> {
  (shelved, glide) = (on_shelf(piece, 0), smoothstep(0.35, 1, progress))
  fall = vec2(0, drop * 3 * progress * progress)
  parts = [
    Part { from: 0, to: shelved.from, offset: fall },
    Part { from: shelved.to, to: slab_size.x, offset: fall },
    Part { ..shelved, offset: shelved.offset * glide, scale: mix(1, shelved.scale, glide) },
  ]

  parts.filter(part => part.from < part.to)
}

pub fn on_shelf(piece: Piece, slot: F32) -> Part {
  (from, to) = (F32(piece.from), F32(piece.to))
  offset = vec2(slot_x(slot), shelf_y) - vec2((from + to) / 2, slab_size.y) * shelf_scale
  Part { from, to, offset, scale: shelf_scale }
}

// This is 1.0 while a slab is in the chucks, and fades as one comes or goes.
pub fn presence(world: World) -> F32 {
  match world.phase {
    :loading => smoothstep(0.4, 1, world.progress())
    :shelving => smoothstep(0.4, 0, world.progress())
    else => 1
  }
}
