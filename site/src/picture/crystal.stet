// The slab itself, which is milky where it's dirty, glassy where it's clean, and glows where it's
// molten.
import gpu
import graphics { RenderPass }
import shading {
  Rgb, Rgba, Vec2, Vec3, exp, floor, fract, mix, noise, random, rgb, saturate, sin, smoothstep,
  vec2,
}
import ../heat { melting_point }
import ./fields { Fields, Sample }
import ./layout { slab_size }
import ./paint { Brush, bell, clouds, color_of, ice, incandescence, quad_between, rainbow, to_box }
import ./parts { Part }

pub fn draw(edit pass: RenderPass, part: Part, fields: Fields, brush: Brush) {
  pass.draw_quads(
    gpu.Buffer.of([quad_between(vec2(part.from - 1, -1.5), vec2(part.to + 1, slab_size.y + 1.5))]),
    :alpha,
    quad => quad,
    (pixel, _) => color_at(pixel.position_2d(), fields.at(pixel.position_2d()), part, brush),
  )
}

pub fn color_at(at: Vec2, here: Sample, part: Part, brush: Brush) -> Rgba {
  molten = smoothstep(-0.03, 0.03, here.temperature - melting_point)

  // Only its surface tension holds the melt in place, so it bulges and trembles.
  bulge =
    saturate(here.temperature - melting_point) * (0.6 + 0.12 * sin(at.x * 0.9 + brush.time * 5))
  half_size = vec2(part.to - part.from, slab_size.y) / 2
  outside = to_box(at - vec2(part.from, 0) - half_size, half_size + vec2(0.2, 0.2 + bulge), 0.5)
  color = solid(at, here, -outside, brush).mix(melt(at, here, -outside, brush.time), molten)
  edge = rgb(3, 1.5, 0.5) * bell(here.temperature - melting_point, 0.045)
  (color + edge).with_alpha(brush.cover(outside))
}

// `depth` is the distance in from the outline.
fn solid(at: Vec2, here: Sample, depth: F32, brush: Brush) -> Rgb {
  dirt = here.dirt()
  cloudiness = (1 - exp(-dirt * 1.5)) * smoothstep(0, 0.9, dirt)
  body = glass(at, brush).mix(milk(at, here), cloudiness) * mix(grains(at, brush), 1, here.regrown)

  // The edges are beveled, and the light comes from above.
  bevel = brush.cover(depth - 1.5) * mix(0.7, -0.3, at.y / slab_size.y)
  highlights = brush.line(depth - 1.5, 0.08) * 0.22 + exp(-max(depth, 0) * 5) * 0.9
  cool = body * (1 + bevel) + rgb(0.6, 0.8, 1) * highlights
  cool * (1 - 0.75 * saturate(here.temperature)) + incandescence(here.temperature)
}

// A little dirt makes a pale lilac cloud, and a lot makes a dark one that's stained by its specks.
fn milk(at: Vec2, here: Sample) -> Rgb {
  stain = tint(here.haze)
  (pale, dark) =
    (rgb(0.17, 0.16, 0.34) + stain * 0.05, rgb(0.025, 0.008, 0.06) + stain * stain * 0.13)
  pale.mix(dark, smoothstep(1.2, 4, here.dirt())) * (0.45 + 1.1 * clouds(at * 0.25))
}

// The color of a mixture of impurities.
fn tint(haze: Vec3) -> Rgb {
  sum = color_of(:copper) * haze.x + color_of(:gallium) * haze.y + color_of(:boron) * haze.z
  sum / (haze.x + haze.y + haze.z + 0.001)
}

// Three families of planes cut clean crystal into facets, which catch the light in turn.
fn glass(at: Vec2, brush: Brush) -> Rgb {
  (a, b, c) =
    (at.dot(vec2(0.062, 0.04)), at.dot(vec2(0.045, -0.052)) + 9.3, at.dot(vec2(0.011, 0.075)) + 0.4)
  facet = random((floor(a) + floor(b) * 31 + floor(c) * 977).to_int_clamped(0, 1_000_000))
  across = fract(a) * 0.5 + fract(b) * 0.3 + (1 - fract(c)) * 0.2
  lit = 0.5 + 0.5 * sin(facet * 40 + brush.time * 0.5)
  deep = rgb(0.008, 0.04, 0.13).mix(ice * 0.55, across * across * (0.25 + lit))
  fire = rainbow(across * 1.6 + facet + brush.time * 0.05)
    * (smoothstep(0.9, 1, lit) * across * across * 0.3)
  ridges = brush.line((fract(a + 0.5) - 0.5) * 13.5, 0.07)
    + brush.line((fract(b + 0.5) - 0.5) * 14.5, 0.07)
  gleam = bell(fract((at.x + at.y * 0.6) / 260 - brush.time * 0.07) - 0.5, 0.016)
  deep + fire + ice * (ridges * (0.2 + gleam * 2.5) + gleam * 0.3 * (0.3 + across))
}

// A raw slab is made of many small grains, each of its own brightness, with dark seams between.
fn grains(at: Vec2, brush: Brush) -> F32 {
  scaled = at / 4.5 + 2
  var nearest: F32 = 9, second: F32 = 9, shade: F32 = 0
  for k in 0..9 {
    corner = scaled.map(floor) + vec2(F32(k % 3 - 1), F32(k / 3 - 1))
    seed = (corner.x * 64 + corner.y * 2).to_int_clamped(0, 1_000_000)
    distance = (corner + vec2(random(seed), random(seed + 1)) - scaled).length()
    second = min(second, max(distance, nearest))
    if distance < nearest { (nearest, shade) = (distance, random(seed + 5000)) }
  }

  (0.7 + 0.6 * shade) * (1 - 0.5 * brush.line((second - nearest) * 2.25, 0.16))
}

fn melt(at: Vec2, here: Sample, depth: F32, time: F32) -> Rgb {
  eddy = vec2(noise(at * 0.2 + vec2(time, 0)), noise(at * 0.2 + vec2(7, time))) * 2.2
  ripples = clouds(at * 0.22 + eddy)
  veins = bell(ripples - 0.5, 0.07)
  incandescence(here.temperature + (ripples - 0.5) * 0.9) * (0.8 + 0.45 * veins)
    + rgb(2, 0.9, 0.25) * exp(-max(depth, 0) * 3)
}
