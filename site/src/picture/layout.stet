// Where things are in the scene. Its unit is one cell, and its origin is the slab's top left
// corner.
import shading { Camera2d, Vec2, vec2 }
import ../cells
import ../rail { overrun }

pub const slab_size = vec2(F32(cells.columns), F32(cells.rows))
pub const axis_y: F32 = slab_size.y / 2
pub const rail_y: F32 = -10.5
pub const bracket_y: F32 = 31.5
pub const chart_floor: F32 = 48
pub const chart_height: F32 = 14
pub const shelf_y: F32 = 59
pub const shelf_scale: F32 = 0.2

// From the rail down to the bracket, and as far past each end as a ring goes.
pub fn is_near_slab(at: Vec2) -> Bool {
  rail_y <= at.y < bracket_y and -overrun <= at.x <= slab_size.x + overrun
}

// The middle of a place on the shelf.
pub fn slot_x(slot: F32) -> F32 { 10 + slot * 25 }

// This much always shows. style.css gives the labels' box the same proportions.
pub const scene = Camera2d { top_left: vec2(-12, -15), size: vec2(144, 80) }

// Centers the scene in a canvas of this size, as large as it will fit.
pub fn camera(canvas: Vec2) -> Camera2d {
  size = canvas * max(scene.size.x / canvas.x, scene.size.y / canvas.y)
  Camera2d { top_left: scene.top_left - (size - scene.size) / 2, size }
}
