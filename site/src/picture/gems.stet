// The shelf, and the kept pieces that stand on it.
import gpu
import graphics { RenderPass }
import shading { Rgba, Vec2, smoothstep, vec2, vec3 }
import ../shelf { slot_count }
import ../world { World }
import ./crystal
import ./fields { Sample }
import ./layout { shelf_y, slab_size }
import ./paint { Brush, metal, quad_between, steel, to_box }
import ./parts { Part, on_shelf }

// `dirt` is its specks to a cell.
data Gem { part: Part, dirt: F32, opacity: F32 }

// How far the pieces have moved along to make room for a new one, in slots.
pub fn shift(world: World) -> F32 {
  if world.phase == :shelving { smoothstep(0.1, 0.7, world.progress()) } else { 0 }
}

fn gems_of(world: World) -> List<Gem> {
  List.filled_by(world.shelf.recent.size, index => {
    (kept, slot) = (world.shelf.recent[index], F32(index) + shift(world))
    Gem {
      part: on_shelf(kept.piece, slot),
      dirt: F32(kept.specks) / (F32(kept.piece.length()) * slab_size.y),
      opacity: min(F32(slot_count) - slot, 1),
    }
  })
}

pub fn draw(edit pass: RenderPass, world: World, brush: Brush) {
  pass.draw_quads(
    gpu.Buffer.of([quad_between(vec2(-4, shelf_y - 1), vec2(slab_size.x + 4, shelf_y + 2))]),
    :alpha,
    quad => quad,
    (pixel, _) => plank(pixel.position_2d() - vec2(slab_size.x / 2, shelf_y + 0.4), brush),
  )
  pass.draw_quads(
    gpu.Buffer.of(gems_of(world)),
    :alpha,
    gem => quad_between(gem.part.offset - 1, gem.part.offset + slab_size * gem.part.scale + 1),
    (pixel, gem) => gem.color_at(pixel.position_2d(), brush),
  )
}

fn plank(at: Vec2, brush: Brush) -> Rgba {
  outside = to_box(at, vec2(slab_size.x / 2 + 3, 0.35), 0.3)
  metal(steel, at.y / 0.35).with_alpha(brush.cover(outside))
}

fn Gem.color_at(self, at: Vec2, brush: Brush) -> Rgba {
  here = Sample { temperature: 0, regrown: 1, haze: vec3(1, 1, 1) * (@dirt / 3) }
  in_slab = (at - @part.offset) / @part.scale
  color = crystal.color_at(in_slab, here, @part, brush.scaled(@part.scale))
  color.rgb().with_alpha(color.a * @opacity)
}
