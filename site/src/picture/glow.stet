// Makes bright things glow, and fits the scene's light into what a screen can show.
import graphics { Frame, Texture }
import shading { Rgb, Vec2, black, exp, smoothstep, transparent, vec2 }
import ./paint { bell }

const size = 256
const taps = 8

// How far the glow spreads, in cells.
const reach: F32 = 4.5

// `shown` is the size of what the scene shows, in cells.
pub fn present(take frame: Frame, scene: Texture, shown: Vec2) {
  bright = frame.render_to_texture(size * 2, size * 2, transparent, (edit pass) => {
    pass.fill(pixel => highlights(scene.sample(pixel.uv).rgb()))
  })

  wide = blur(edit frame, bright, vec2(reach / shown.x, 0))
  glow = blur(edit frame, wide, vec2(0, reach / shown.y))
  frame.render_to_screen(black, (edit pass) => {
    pass.fill(pixel => expose((scene.sample(pixel.uv) + glow.sample(pixel.uv) * 0.22).rgb()))
  })
}

fn highlights(color: Rgb) -> Rgb { color * smoothstep(0.5, 2.2, color.r + color.g + color.b) }

fn blur(edit frame: Frame, source: Texture, spread: Vec2) -> Texture {
  frame.render_to_texture(size, size, transparent, (edit pass) => pass.fill(pixel => {
    var sum = black, weights: F32 = 0
    for tap in -taps..=taps {
      along = F32(tap) / F32(taps)
      sum += source.sample(pixel.uv + spread * along).rgb() * bell(along, 0.45)
      weights += bell(along, 0.45)
    }

    sum / weights
  }))
}

// Bright light eases toward white, and shadows are deepened.
fn expose(light: Rgb) -> Rgb { light.map(amount => max(1 - exp(-2 * amount), 0).pow(1.3)) }
