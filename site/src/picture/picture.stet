// Draws the world, from back to front.
import browser
import gpu
import graphics { Frame, RenderPass }
import shading { smoothstep, transparent, vec2 }
import ../bracket { Bracket }
import ../impurity { Kind }
import ../settings { Settings }
import ../world { World }
import ./bench
import ./blades
import ./chart
import ./coils
import ./crystal
import ./fields { Fields }
import ./gems
import ./glow
import ./layout
import ./marker
import ./paint { Brush }
import ./parts { Part }
import ./specks { Dot }

// The picture remembers only where the specks were, for their tails.
pub type Picture { dots: List<Dot> }

pub fn Picture.new(world: World) -> Picture { Picture { dots: specks.dots_of(world.furnace.slab) } }

pub fn Picture.draw(
  edit self,
  canvas: HTMLCanvasElement,
  world: World,
  settings: Settings,
  spotlight: Kind?,
  bracket: Bracket,
  time: F32,
) {
  specks.follow(edit @dots, world.furnace.slab)
  shown = @dots.filter(dot => spotlight is none or spotlight == dot.kind)
  dots = gpu.Buffer.of(shown)

  var frame = Frame.new(canvas)
  camera = layout.camera(vec2(F32(frame.width), F32(frame.height)))
  brush = Brush { time, pixel: camera.size.y / F32(frame.height) }
  fields = Fields(edit frame, world.furnace, dots)
  scene = frame.render_to_texture(frame.width, frame.height, transparent, (edit pass) => {
    pass.camera = camera
    bench.draw(edit pass, fields, parts.presence(world), brush)
    chart.draw(edit pass, shown, world.purity, parts.presence(world), brush)
    gems.draw(edit pass, world, brush)
    coils.draw_behind(edit pass, world.rail, settings.band_in_cells(), brush)
    draw_slab_and_saw(edit pass, world, bracket, fields, dots, brush)
    coils.draw_in_front(edit pass, world.rail, settings.band_in_cells(), brush)
  })

  glow.present(frame, scene, camera.size)
}

fn draw_slab_and_saw(
  edit pass: RenderPass,
  world: World,
  bracket: Bracket,
  fields: Fields,
  dots: gpu.Buffer<Dot>,
  brush: Brush,
) {
  drop = pass.camera.size.y
  saws = blades.centers(world, drop)
  blades.draw(edit pass, saws, 1, brush)
  for part in parts.parts_of(world, drop) { draw_part(edit pass, part, fields, dots, brush) }
  if world.is_in_chucks() { marker.draw(edit pass, bracket, brush) }
  blades.draw(edit pass, saws, -1, brush)
  blades.draw_sparks(edit pass, saws, brush)
}

// Specks fade as their part shrinks, since they'd be too small to draw on the shelf.
fn draw_part(
  edit pass: RenderPass,
  part: Part,
  fields: Fields,
  dots: gpu.Buffer<Dot>,
  brush: Brush,
) {
  camera = pass.camera
  pass.camera = part.camera(camera)
  crystal.draw(edit pass, part, fields, brush.scaled(part.scale))
  specks.draw(edit pass, part, dots, smoothstep(0.25, 0.7, part.scale), brush.scaled(part.scale))
  pass.camera = camera
}
