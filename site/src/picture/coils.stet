// A ring heater is two loops of hot tube, which hang from a carriage on the rail.
import gpu
import graphics { RenderPass }
import shading {
  Quad, Rgb, Rgba, Vec2, exp, fract, rgb, saturate, smoothstep, step, transparent, vec2,
}
import ../freezing { haste }
import ../rail { Rail, Ring, overrun }
import ./layout { axis_y, rail_y, slab_size }
import ./paint { Brush, bell, ember, metal, over, quad_between, steel, to_box }

// The loops are seen a little from one side, so each is a narrow ellipse.
const loop_radii = vec2(2.3, 16.5)
const tube_radius: F32 = 0.42
const glow_radius: F32 = 36

// The light on the wall, and the halves of the loops that pass behind the slab.
pub fn draw_behind(edit pass: RenderPass, rail: Rail, band_in_cells: F32, brush: Brush) {
  rings = gpu.Buffer.of(rail.rings)
  pass.draw_quads(
    rings,
    :add,
    ring => Quad.square(vec2(ring.x, axis_y), glow_radius),
    (pixel, ring) => ember.with_alpha(light_on_wall(pixel.position_2d(), ring)),
  )
  pass.draw_quads(
    rings,
    :premultiplied,
    ring => bounds(ring, ring.x, band_in_cells),
    (pixel, ring) => loops(pixel.position_2d(), ring, band_in_cells, 1, brush) * opacity(ring),
  )
}

pub fn draw_in_front(edit pass: RenderPass, rail: Rail, band_in_cells: F32, brush: Brush) {
  hand = rail.hand
  pass.draw_quads(
    gpu.Buffer.of(rail.rings),
    :premultiplied,
    ring => bounds(ring, hand, band_in_cells),
    (pixel, ring) => {
      at = pixel.position_2d()
      behind = over(loops(at, ring, band_in_cells, -1, brush), leash(at, ring, hand, brush))
      over(carriage(at - vec2(ring.x, rail_y), ring, band_in_cells, brush), behind) * opacity(ring)
    },
  )
}

// The motor's rings fade in and out at the ends of their run.
fn opacity(ring: Ring) -> F32 {
  beyond_slab = max(-ring.x, ring.x - slab_size.x)
  if ring.is_held { 1 } else { saturate((overrun - beyond_slab) / 3) }
}

fn light_on_wall(at: Vec2, ring: Ring) -> F32 {
  distance = ((at - vec2(ring.x, axis_y)) * vec2(1.4, 1)).length()
  ring.power * opacity(ring) * 0.5 * exp(-distance / 8) * smoothstep(glow_radius, 15, distance)
}

fn bounds(ring: Ring, hand: F32, band_in_cells: F32) -> Quad {
  (other, margin) = (if ring.is_held { hand } else { ring.x }, loop_offset(band_in_cells) + 4)
  quad_between(
    vec2(min(ring.x, other) - margin, rail_y - 3),
    vec2(max(ring.x, other) + margin, axis_y + loop_radii.y + 1),
  )
}

// The loops move apart to melt a wider band.
fn loop_offset(band_in_cells: F32) -> F32 { band_in_cells * 0.26 }

// `side` is -1.0 for the left halves, which are nearer, and 1.0 for the right halves.
fn loops(at: Vec2, ring: Ring, band_in_cells: F32, side: F32, brush: Brush) -> Rgba {
  (from_center, apart) = (at - vec2(ring.x, axis_y), vec2(loop_offset(band_in_cells), 0))
  over(
    half_loop(from_center - apart, side, ring.power, brush),
    half_loop(from_center + apart, side, ring.power, brush),
  )
}

fn half_loop(at: Vec2, side: F32, power: F32, brush: Brush) -> Rgba {
  on_circle = at / loop_radii
  if at.x * side < -0.05 or on_circle.length() < 0.5 { return transparent }
  distance = (on_circle.length() - 1) * on_circle.length() / (on_circle / loop_radii).length()
  across = distance / tube_radius
  heat = rgb(1.5, 0.5, 0.1) * (power * bell(across, 0.5))
  color = (metal(rgb(0.3, 0.07, 0.025), -across) + heat) * (1 - 0.7 * saturate(on_circle.x))
  color.opaque() * brush.cover(distance.abs() - tube_radius)
}

fn carriage(at: Vec2, ring: Ring, band_in_cells: F32, brush: Brush) -> Rgba {
  drop = axis_y - loop_radii.y - rail_y
  post = metal(steel, at.x / 0.6).opaque()
    * brush.cover(to_box(at - vec2(0, drop / 2), vec2(0.6, drop / 2), 0))
  to_yoke = to_box(at - vec2(0, drop - 0.3), vec2(loop_offset(band_in_cells) + 1, 0.65), 0.4)
  yoke = metal(rgb(0.3, 0.15, 0.06), (at.y - drop + 0.3) / 0.65).opaque() * brush.cover(to_yoke)

  to_body = to_box(at, vec2(4.6, 1.9), 0.9)
  rim = if ring.is_held { rgb(1.6, 1.2, 0.7) } else { steel * 1.4 }
  casing = (steel * (0.3 - at.y * 0.1)).mix(rim, brush.cover(-to_body - 0.16))
  body = casing.mix(lamp(ring), brush.cover(to_box(at, vec2(1.9, 0.45), 0.45)))
  over(body.opaque() * brush.cover(to_body), over(yoke, post))
}

// The lamp turns from green to red as the ring goes fast enough to leave stripes.
fn lamp(ring: Ring) -> Rgb {
  rgb(0.1, 1.6, 0.3).mix(rgb(3, 0.06, 0.04), haste(ring.speed).sqrt())
}

// A dashed line joins a held ring to the hand that it's catching up with.
fn leash(at: Vec2, ring: Ring, hand: F32, brush: Brush) -> Rgba {
  if not ring.is_held { return transparent }
  between = step(min(ring.x, hand), at.x) * step(at.x, max(ring.x, hand))
  dashes = brush.line(at.y - rail_y, 0.3) * step(0.4, fract(at.x * 0.7)) * between
  knob = brush.cover((at - vec2(hand, rail_y)).length() - 0.9)
  rgb(1.6, 1.2, 0.7).opaque() * max(dashes, knob)
}
