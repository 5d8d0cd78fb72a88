// A bar below each column shows how many specks it has, and a dashed line shows the chosen limit.
import gpu
import graphics { RenderPass }
import shading { Rgba, Vec2, fract, ln, mix, step, vec2 }
import ../assay { Purity }
import ../cells { columns }
import ./layout { chart_floor, chart_height, slab_size }
import ./paint { Brush, chalk, color_of, quad_between, steel }
import ./specks { Dot }

data Bar { column: F32, copper: F32 = 0, gallium: F32 = 0, boron: F32 = 0 }

// A column with this many specks reaches the top of the chart.
const tallest: F32 = 400

// The scale is logarithmic, since the dirty end has hundreds of times what the clean part does.
pub fn level_of(count: F32) -> F32 {
  chart_floor - chart_height * ln(1 + min(count, tallest)) / ln(1 + tallest)
}

fn bars_of(dots: [Dot]) -> List<Bar> {
  var bars = List.filled_by(columns, column => Bar { column: F32(column) })
  for dot in dots {
    edit bar = bars[dot.head.x.floor().to_int_clamped(0, columns - 1)]
    match dot.kind {
      :copper => bar.copper += 1
      :gallium => bar.gallium += 1
      :boron => bar.boron += 1
    }
  }

  bars
}

pub fn draw(edit pass: RenderPass, dots: [Dot], purity: Purity, presence: F32, brush: Brush) {
  pass.draw_quads(
    gpu.Buffer.of(bars_of(dots)),
    :alpha,
    bar => quad_between(
      vec2(bar.column, mix(chart_floor, level_of(bar.total()), presence)),
      vec2(bar.column + 1, chart_floor),
    ),
    (pixel, bar) => bar.color_at(pixel.uv, brush),
  )

  limit = level_of(F32(purity.limit))
  pass.draw_quads(
    gpu.Buffer.of([quad_between(vec2(-1, limit - 1), vec2(slab_size.x + 1, chart_floor + 1))]),
    :alpha,
    quad => quad,
    (pixel, _) => rules(pixel.position_2d(), limit, brush),
  )
}

fn Bar.total(self) -> F32 { @copper + @gallium + @boron }

// Each kind colors its share of the bar. Its very edges are left out, or a kind that has no share
// could color them.
fn Bar.color_at(self, uv: Vec2, brush: Brush) -> Rgba {
  below = mix(0.999, 0.001, uv.y) * @total()
  color = color_of(
    if below < @boron { :boron } else if below < @boron + @gallium { :gallium } else { :copper }
  )
  (color * mix(0.6, 0.2, uv.y)).with_alpha(brush.line(uv.x - 0.5, 0.7))
}

fn rules(at: Vec2, limit: F32, brush: Brush) -> Rgba {
  if at.y > limit + 1 {
    return steel.with_alpha(brush.line(at.y - chart_floor - 0.1, 0.15))
  }

  chalk.with_alpha(brush.line(at.y - limit, 0.15) * step(0.35, fract(at.x / 1.5)))
}
