// The bare floor: glazed tiles, with boards around them.
import shading { Rgb, Vec2, abs, floor, fract, noise, random, smoothstep, srgb, vec2 }
import ../rules/tiles { tile_size }

const cream: Rgb = srgb(0xf6efe0)
const sage: Rgb = srgb(0xdbe4d8)
const motif: Rgb = srgb(0xb7c9bf)
const grout: Rgb = srgb(0xb3a893)
const oak: Rgb = srgb(0x86573a)

pub fn tiles_at(point: Vec2) -> Rgb {
  // The grout is a tile's first cell, so its middle is half a cell in.
  place = (point - 0.5) / tile_size
  (column, row) = (floor(place.x).to_int_clamped(-1, 99), floor(place.y).to_int_clamped(-1, 99))
  inside = (place.map(fract) - 0.5) * tile_size
  glaze = if (column + row) % 2 == 0 { cream } else { sage.mix(motif, flower(inside) * 0.5) }
  mottle = 0.94 + random(column + row * 40) * 0.05 + noise(point * 0.12) * 0.03

  // This is the distance outside a square with rounded corners.
  outside = (inside.abs() - 12.3).max(Vec2.zero()).length() - 2
  bevel = smoothstep(-1.3, 0, outside) * (inside.x * 0.3 + inside.y) * -0.009
  (glaze * (mottle + bevel)).mix(grout, smoothstep(-0.25, 0.25, outside))
}

// Four petals, each the overlap of two circles.
fn flower(inside: Vec2) -> F32 {
  folded = inside.abs()
  smoothstep(7.2, 6.8, max((folded - vec2(7, 0)).length(), (folded - vec2(0, 7)).length()))
}

pub fn boards_at(point: Vec2) -> Rgb {
  beyond = distance_from_tiles(point)
  if beyond < 4 {
    return oak * (0.35 + 1.0 * smoothstep(2, 1.3, abs(beyond - 2)))
  }

  board = floor(point.y / 14)
  along = point.x / 110 + noise(vec2(board * 7, 0)) * 5
  grain = noise(vec2(point.x * 0.04 + board * 9, point.y * 0.9)) * 0.25
  tone = noise(vec2(floor(along), board) * 5) * 0.3
  seam = min(fract(point.y / 14) * 14, fract(along) * 110)
  oak * (0.55 + grain + tone) * (0.5 + 0.5 * smoothstep(0.2, 0.9, seam))
}

// This is negative for a point that's on them.
pub fn distance_from_tiles(point: Vec2) -> F32 {
  beyond = (point - tiles.size / 2).abs() - tiles.size / 2
  max(beyond.x, beyond.y)
}
