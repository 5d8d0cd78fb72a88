// Shows a piece, by a line where each cut would be and a bracket between them.
import gpu
import graphics { RenderPass }
import shading { Rgb, Rgba, Vec2, fract, step, vec2 }
import ../bracket { Bracket }
import ./layout { bracket_y, slab_size }
import ./paint { Brush, chalk, color_of, quad_between }

const top: F32 = -3.2

pub fn draw(edit pass: RenderPass, bracket: Bracket, brush: Brush) {
  piece = bracket.piece else return
  color = bracket.alone.map(color_of) else chalk
  (from, to) = (F32(piece.from), F32(piece.to))
  pass.draw_quads(
    gpu.Buffer.of([quad_between(vec2(from - 1.5, top), vec2(to + 1.5, bracket_y + 0.5))]),
    :alpha,
    quad => quad,
    (pixel, _) => color_at(pixel.position_2d(), from, to, color, brush),
  )
}

fn color_at(at: Vec2, from: F32, to: F32, color: Rgb, brush: Brush) -> Rgba {
  to_cut = min((at.x - from).abs(), (at.x - to).abs())
  dashes = max(step(0.3, fract(at.y / 2 - brush.time * 0.6)), step(slab_size.y, at.y))
  cuts = brush.line(to_cut, 0.26) * dashes * step(at.y, bracket_y)
  arrows = brush.cover(to_cut - 1 + (at.y - top) * 0.55)
  bracket = brush.line(at.y - bracket_y, 0.26) * step(from, at.x) * step(at.x, to)
  color.with_alpha(max(max(cuts, arrows), bracket))
}
