// What stands still: the wall, the rail and the chucks, and the light that falls through the slab.
import graphics { RenderPass }
import shading { Rgb, Vec2, black, exp, fract, noise, rgb, smoothstep, vec2 }
import ./fields { Fields }
import ./layout { axis_y, rail_y, slab_size }
import ./paint { Brush, bell, ice, metal, rainbow, steel, to_box }

pub fn draw(edit pass: RenderPass, fields: Fields, presence: F32, brush: Brush) {
  pass.fill(pixel => {
    at = pixel.position_2d()
    behind = wall(at, brush) + light_through_slab(at, fields, brush.time) * presence
    with_chucks(with_rail(behind, at, brush), at, brush)
  })
}

fn wall(at: Vec2, brush: Brush) -> Rgb {
  lit = bell(((at - slab_size / 2) * vec2(0.4, 1)).length(), 30)
  to_peg = (((at / 4).map(fract) - 0.5) * 4).length() - 0.12
  rgb(0.0044, 0.0058, 0.01) + rgb(0.006, 0.011, 0.028) * (lit * (1 + 1.2 * brush.cover(to_peg)))
}

// Rays fan out below the slab, wherever it's clear enough to let them through.
fn light_through_slab(at: Vec2, fields: Fields, time: F32) -> Rgb {
  below = at.y - slab_size.y
  if below < 0 { return black }
  middle = slab_size.x / 2
  x = middle + (at.x - middle) / (1 + below * 0.004)

  var dirt: F32 = 0
  for k in 0..6 {
    dirt += fields.at(vec2(x + F32(k) - 2.5, F32(k) * 4 + 2)).dirt() / 6
  }

  clear = exp(-dirt * 3) * smoothstep(middle + 1, middle - 1 - below * 0.3, (x - middle).abs())
  rays = noise(vec2(x * 0.22, time * 0.25)) * (0.4 + noise(vec2(x * 0.8, 9 + time * 0.4)))
  color = ice.mix(rainbow(x * 0.06 + time * 0.03), 0.28)
  color * (clear * (0.2 + rays * rays) * 0.42 * exp(-below / 6.5))
}

fn with_rail(behind: Rgb, at: Vec2, brush: Brush) -> Rgb {
  across = at.y - rail_y
  thread = 0.45 + 0.55 * (fract(at.x * 0.9 + across * 0.35) - 0.5).abs() * 2
  behind.mix(metal(steel, across / 0.7) * thread, brush.cover(across.abs() - 0.7))
}

// A chuck on a shaft holds each end of the slab.
fn with_chucks(behind: Rgb, at: Vec2, brush: Brush) -> Rgb {
  from_end = vec2((at.x - slab_size.x / 2).abs() - slab_size.x / 2, at.y - axis_y)
  shaft = brush.cover(max(from_end.y.abs() - 1.8, 2 - from_end.x))
  collar = brush.cover(to_box(from_end - vec2(3.6, 0), vec2(1.6, 6), 0.6))
  jaw = brush.cover(to_box(from_end - vec2(1.4, 0), vec2(1.15, 13.2), 0.5))
  behind
    .mix(metal(steel * 0.5, from_end.y / 1.8), shaft)
    .mix(metal(steel * 0.45, from_end.y / 6), collar)
    .mix(metal(steel * 0.8, from_end.y / 13.2), jaw)
}
