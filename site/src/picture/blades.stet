// Two circular saws come down on the ends of the marked piece, in a shower of sparks.
import gpu
import graphics { RenderPass }
import shading {
  Quad, Rgba, Vec2, direction, fract, mix, noise, random, rgb, saturate, sin, smoothstep, vec2,
}
import ../cells { columns }
import ../world { World }
import ./layout { axis_y, slab_size }
import ./paint { Brush, bell, steel }

// Like the rings, a blade is seen a little from one side.
const radii = vec2(3.4, 16)
const sparks_per_blade = 160

// The centers of the blades. An end of the slab needs no cut.
pub fn centers(world: World, drop: F32) -> List<Vec2> {
  piece = world.mark else return []
  progress = world.progress()
  y = match world.phase {
    :sawing => mix(-radii.y, axis_y, smoothstep(0.15, 1, progress))
      - drop * saturate(1 - progress * 4).powi(3)
    :shelving => axis_y - drop * 9 * progress * progress
    else => return []
  }

  [piece.from, piece.to].filter(cut => 0 < cut < columns).map(cut => vec2(F32(cut), y))
}

// `side` is -1.0 for the left halves, which are in front of the slab, and 1.0 for those behind it.
pub fn draw(edit pass: RenderPass, centers: [Vec2], side: F32, brush: Brush) {
  pass.draw_quads(
    gpu.Buffer.of(centers),
    :alpha,
    center => Quad.rectangle(center + vec2(side * radii.x / 2, 0), radii * vec2(1, 2), 0),
    (pixel, center) => disc((pixel.position_2d() - center) / radii, brush),
  )
}

// Here the blade is a circle whose radius is 1.0.
fn disc(at: Vec2, brush: Brush) -> Rgba {
  (radius, angle) = (at.length(), at.y.atan2(at.x + 0.0001))
  teeth = 0.91 + 0.08 * fract((angle + brush.time * 9) * 5.093)
  sheen = 0.7 + 2.6 * bell(sin(angle - 0.9), 0.4) + noise(vec2(radius * 30, 0)) * 0.7
  face = (steel * sheen).mix(rgb(0.55, 0.6, 0.75), smoothstep(0.84, 0.88, radius))
  color = face.mix(steel * 0.3, smoothstep(0.2, 0.17, radius))
  color.with_alpha(brush.cover((radius - teeth) * radii.x))
}

data Spark { head: Vec2, tail: Vec2, brightness: F32 }

pub fn draw_sparks(edit pass: RenderPass, centers: [Vec2], brush: Brush) {
  sparks =
    centers.flat_map(center => List.filled_by(sparks_per_blade, k => spark(k, center, brush.time)))
  pass.draw_quads(
    gpu.Buffer.of(sparks),
    :add,
    flying => Quad.stroke(flying.tail, flying.head, 0.2),
    (pixel, flying) => rgb(5, 2.4, 0.8)
      .with_alpha(flying.brightness * pixel.uv.x * bell(pixel.uv.y - 0.5, 0.22)),
  )
}

// A spark has no state, since the time alone says how far it has flown from the cut.
fn spark(number: Int, blade: Vec2, time: F32) -> Spark {
  depth = blade.y + radii.y
  bite = smoothstep(0, 1, depth) * smoothstep(slab_size.y + 3.5, slab_size.y, depth)
  age = fract(time * (1.1 + random(3 * number)) + F32(number) * 0.37)
  velocity =
    direction(-1.57 + (random(3 * number + 1) - 0.5) * 3.6) * (8 + 22 * random(3 * number + 2))
  gravity = vec2(0, 26)
  head = vec2(blade.x, min(depth, slab_size.y)) + (velocity + gravity * age) * age
  tail = head - (velocity + gravity * (2 * age)) * 0.06
  Spark { head, tail, brightness: bite * (1 - age) * (1 - age) }
}
