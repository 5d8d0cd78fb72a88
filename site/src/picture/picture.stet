// Draws the world, from back to front.
import browser
import gpu
import graphics { Frame }
import shading { black, vec2 }
import ../world { World }
import ./crystal
import ./fields { Fields }
import ./layout
import ./paint { Brush }
import ./specks { Dot }

// The picture remembers only where the specks were, for their tails.
pub type Picture { dots: List<Dot> }

pub fn Picture.new(world: World) -> Picture { Picture { dots: specks.dots_of(world.furnace.slab) } }

pub fn Picture.draw(edit self, canvas: HTMLCanvasElement, world: World, time: F32) {
  specks.follow(edit @dots, world.furnace.slab)
  dots = gpu.Buffer.of(@dots)

  var frame = Frame.new(canvas)
  camera = layout.camera(vec2(F32(frame.width), F32(frame.height)))
  brush = Brush { time, pixel: camera.size.y / F32(frame.height) }
  fields = Fields(edit frame, world.furnace, dots)
  frame.render_to_screen(black, (edit pass) => {
    pass.camera = camera
    crystal.draw(edit pass, fields, brush)
    specks.draw(edit pass, dots, brush)
  })
}
