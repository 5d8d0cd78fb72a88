// Every speck of impurity is drawn where it really is. Those that are moving have tails.
import gpu
import graphics { RenderPass }
import shading { Quad, Rgba, Vec2, mix, random, saturate, vec2 }
import ../cells { Place, steps_per_cell }
import ../impurity { Kind }
import ../slab { Slab }
import ./paint { Brush, color_of }
import ./parts { Part }

// `glow` is 1.0 in the melt, and fades once the speck is frozen in.
pub data Dot { kind: Kind, head: Vec2, tail: Vec2, radius: F32, glow: F32 = 0 }

const longest_tail: F32 = 1.8

fn point_of(place: Place) -> Vec2 { vec2(F32(place.x), F32(place.y)) / F32(steps_per_cell) }

pub fn dots_of(slab: Slab) -> List<Dot> {
  List.filled_by(slab.specks.size, id => {
    (kind, at) = (slab.specks[id].kind, point_of(slab.specks[id].place))

    // There's little boron, so it's drawn larger.
    radius = (0.13 + 0.1 * random(id)) * (if kind == :boron { 1.45 } else { 1 })
    Dot { kind, head: at, tail: at, radius }
  })
}

// Brings the dots up to date, once in each frame. Every slab lists its kinds in the same order, so
// the dots serve for the next one too.
pub fn follow(edit dots: List<Dot>, slab: Slab) {
  for id, speck in slab.specks {
    edit dot = dots[id]
    dot.glow = if slab.is_molten_at(speck.place) { 1 } else { max(dot.glow - 0.02, 0) }
    dot.head = point_of(speck.place)
    lag = (dot.tail - dot.head) * (0.8 * dot.glow)
    dot.tail = dot.head + lag * (longest_tail / max(lag.length(), longest_tail))
  }
}

pub fn draw(edit pass: RenderPass, part: Part, dots: gpu.Buffer<Dot>, opacity: F32, brush: Brush) {
  pass.draw_quads(
    dots,
    :alpha,
    dot => Quad.stroke(dot.tail, dot.head, dot.radius + brush.pixel),
    (pixel, dot) => if part.from <= dot.head.x < part.to {
      dot.color_at(pixel.position_2d(), opacity, brush)
    } else {
      none
    },
  )
}

fn Dot.color_at(self, at: Vec2, opacity: F32, brush: Brush) -> Rgba {
  back = @tail - @head
  along = saturate((at - @head).dot(back) / (back.length_squared() + 0.05))
  distance = (at - @head - back * along).length() - @radius * (1 - 0.6 * along)
  color = color_of(@kind) * mix(1.2, 1.45, @glow)
  color.with_alpha(brush.cover(distance) * (1 - 0.8 * along) * opacity)
}
