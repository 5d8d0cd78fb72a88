// The state of the slab as small textures, which shaders can read smoothly between cells.
import gpu
import graphics { Frame, Texture }
import shading { Camera2d, Quad, Vec2, Vec3, rgb, rgba, smoothstep, transparent }
import ../cells { cell_count, columns, rows }
import ../furnace { Furnace }
import ./layout { slab_size }
import ./specks { Dot }

pub type Fields { cells: Texture, haze: Texture }

// Each speck clouds the crystal out to this distance.
const haze_radius: F32 = 3.4

// What one speck's haze adds up to, over all the cells that it reaches.
const haze_volume: F32 = 0.94 * haze_radius * haze_radius

pub fn Fields.new(edit frame: Frame, furnace: Furnace, dots: gpu.Buffer<Dot>) -> Fields {
  Fields { cells: render_cells(edit frame, furnace), haze: render_haze(edit frame, dots) }
}

fn render_cells(edit frame: Frame, furnace: Furnace) -> Texture {
  temperatures = gpu.Buffer.of(furnace.heat.temperatures)
  freezes = gpu.Buffer.of(furnace.freezes)
  frame.render_to_texture(columns, rows, transparent, (edit pass) => pass.fill(pixel => {
    cell = pixel.row() * columns + pixel.column()
    rgb(temperatures.items()[cell], F32(min(freezes.items()[cell], 1)), 0)
  }))
}

// Each kind has a channel of its own.
fn render_haze(edit frame: Frame, dots: gpu.Buffer<Dot>) -> Texture {
  frame.render_to_texture(2 * columns, 2 * rows, transparent, (edit pass) => {
    pass.camera = Camera2d { top_left: Vec2.zero(), size: slab_size }
    pass.draw_quads(
      dots,
      :sum,
      dot => Quad.square(dot.head, haze_radius),
      (pixel, dot) => {
        share = smoothstep(haze_radius, 0, (pixel.position_2d() - dot.head).length()) / haze_volume
        match dot.kind {
          :copper => rgba(share, 0, 0, 0)
          :gallium => rgba(0, share, 0, 0)
          :boron => rgba(0, 0, share, 0)
        }
      },
    )
  })
}

// What the slab is like at one point. `regrown` is 1.0 once it has been melted and refrozen, and
// `haze` has the specks to a cell of copper, gallium and boron.
pub data Sample { temperature: F32, regrown: F32, haze: Vec3 }

pub fn Fields.at(self, at: Vec2) -> Sample {
  cell = @cells.sample(at / slab_size)
  Sample { temperature: cell.r, regrown: cell.g, haze: @haze.sample(at / slab_size).xyz() }
}

pub fn Sample.dirt(self) -> F32 { @haze.x + @haze.y + @haze.z }
