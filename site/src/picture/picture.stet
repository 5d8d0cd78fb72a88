// Draws the world, from back to front.
import browser
import gpu
import graphics { Frame }
import shading { transparent, vec2 }
import ../rail { Settings }
import ../world { World }
import ./bench
import ./chart
import ./coils
import ./crystal
import ./fields { Fields }
import ./glow
import ./layout
import ./marker
import ./paint { Brush }
import ./specks { Dot }

// The picture remembers only where the specks were, for their tails.
pub type Picture { dots: List<Dot> }

pub fn Picture.new(world: World) -> Picture { Picture { dots: specks.dots_of(world.furnace.slab) } }

pub fn Picture.draw(
  edit self,
  canvas: HTMLCanvasElement,
  world: World,
  settings: Settings,
  time: F32,
) {
  specks.follow(edit @dots, world.furnace.slab)
  dots = gpu.Buffer.of(@dots)

  var frame = Frame.new(canvas)
  camera = layout.camera(vec2(F32(frame.width), F32(frame.height)))
  brush = Brush { time, pixel: camera.size.y / F32(frame.height) }
  fields = Fields(edit frame, world.furnace, dots)
  scene = frame.render_to_texture(frame.width, frame.height, transparent, (edit pass) => {
    pass.camera = camera
    bench.draw(edit pass, fields, brush)
    chart.draw(edit pass, world.furnace.slab, world.purity, brush)
    coils.draw_behind(edit pass, world.rail, settings.band, brush)
    crystal.draw(edit pass, fields, brush)
    specks.draw(edit pass, dots, brush)
    if world.mark is some(piece) { marker.draw(edit pass, piece, brush) }
    coils.draw_in_front(edit pass, world.rail, settings.band, brush)
  })

  glow.present(frame, scene, camera.size)
}
