// The colors and shapes that the whole picture shares.
import shading { Quad, Rgb, Rgba, Vec2, cos, noise, rgb, saturate, smoothstep, vec2 }
import ../impurity { Kind }

pub const ember = rgb(1, 0.24, 0.03)
pub const ice = rgb(0.3, 0.65, 1)
pub const chalk = rgb(0.65, 0.95, 1.2)
pub const steel = rgb(0.11, 0.135, 0.19)

// style.css has the same colors, for the legend.
pub table color_of(kind: Kind) -> Rgb {
  :copper  => rgb(0.01, 0.8, 0.4)
  :gallium => rgb(1, 0.09, 0.55)
  :boron   => rgb(1.3, 0.8, 0.03)
}

// What a shader needs to know about the frame. `pixel` is the width of one, in cells.
pub data Brush { time: F32, pixel: F32 }

// The brush for something that's drawn at this scale.
pub fn Brush.scaled(self, scale: F32) -> Brush { Brush { ..self, pixel: @pixel / scale } }

// How much of a pixel a shape covers, given the distance to its outline, which is negative inside.
pub fn Brush.cover(self, distance: F32) -> F32 { saturate(0.5 - distance / @pixel) }

// A line that's thinner than a pixel is drawn fainter, so that it doesn't flicker.
pub fn Brush.line(self, distance: F32, width: F32) -> F32 {
  @cover(distance.abs() - max(width, @pixel) / 2) * min(width / @pixel, 1)
}

// The distance to a rectangle with round corners, from a point at this offset from its center.
pub fn to_box(offset: Vec2, half_size: Vec2, rounding: F32) -> F32 {
  beyond = offset.abs() - half_size + rounding
  beyond.max(Vec2.zero()).length() + min(max(beyond.x, beyond.y), 0) - rounding
}

pub fn quad_between(top_left: Vec2, bottom_right: Vec2) -> Quad {
  Quad.rectangle((top_left + bottom_right) / 2, bottom_right - top_left, 0)
}

// This is 1.0 at 0.0, and has almost faded away by twice `width`.
pub fn bell(x: F32, width: F32) -> F32 { (-(x * x) / (width * width)).exp() }

// Noise at three scales, each of them turned to hide its grid.
pub fn clouds(at: Vec2) -> F32 {
  noise(at) * 0.55
    + noise(at.rotate(vec2(1.7, 1.3))) * 0.3
    + noise(at.rotate(vec2(2.1, 4.4))) * 0.15
}

// Goes once round the colors as `phase` rises by 1.0.
pub fn rainbow(phase: F32) -> Rgb {
  (rgb(phase, phase - 0.33, phase - 0.67) * 6.283).map(cos) * 0.5 + 0.5
}

// The light that hot matter gives off: dull red below the melting point, and orange above it.
pub fn incandescence(temperature: F32) -> Rgb {
  rgb(0.36, 0.016, 0.003) * smoothstep(0.1, 1.2, temperature)
    + rgb(0.6, 0.14, 0.006) * smoothstep(0.9, 2.4, temperature)
}

// Shades a polished rod. `across` runs from -1.0 on its lit side to 1.0 on the other.
pub fn metal(color: Rgb, across: F32) -> Rgb {
  color * (0.12 + 0.55 * bell(across + 0.2, 0.6) + 1.6 * bell(across + 0.5, 0.17))
}

// Lays one premultiplied color over another.
pub fn over(front: Rgba, back: Rgba) -> Rgba { front + back * (1 - front.a) }
