// The layout of the floor. Every length in the world is measured in its cells, from the floor's far
// left corner, with y running toward the viewer.
import shading { Vec2, vec2 }

pub const tile_size = 30
pub const across = 13
pub const down = 7
pub const count = across * down

pub const width = across * tile_size
pub const height = down * tile_size
pub const cell_count = width * height
pub const size: Vec2 = vec2(width, height)

// Cells are numbered in rows.
pub type Cell = Int where 0 <= it < cell_count

// The cell under a point, or the nearest one if the point is off the floor.
pub fn cell_at(point: Vec2) -> Cell {
  point.y.to_int_clamped(0, height - 1) * width + point.x.to_int_clamped(0, width - 1)
}

// Tiles are numbered in rows too.
pub fn center(tile: Size) -> Vec2 {
  (vec2(F32(tile % across), F32(tile / across)) + 0.5) * tile_size
}

// The nearest point that's at least `margin` inside the floor's edges.
pub fn keep_inside(point: Vec2, margin: F32) -> Vec2 {
  point.max(vec2(margin, margin)).min(size - margin)
}

// A tile's first row and first column are grout.
pub fn is_grout(x: Int, y: Int) -> Bool { x % tile_size == 0 or y % tile_size == 0 }
