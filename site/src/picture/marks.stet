// The marks on tiles. Each is a bright line with a dark edge, and ignores the room's light, so that
// it shows on any stain, by day or night.
import shading { Rgb, Vec2, srgb, vec2 }
import ../rules/tiles
import ./shapes { rod }
import ./sketch { Sketch }

const ink: Rgb = srgb(0x2a1812)
const orange: Rgb = srgb(0xff7a1a)

// A thin frame leaves the swirls inside it in view.
pub fn add_dirty(edit sketch: Sketch, tile: Size) {
  add_line(edit sketch, square(tile, 12), 0.55, orange)
}

// A tile's first row and column are grout, so its face is half a cell off its center.
fn square(tile: Size, half: F32) -> List<Vec2> {
  corners = [vec2(-1, -1), vec2(1, -1), vec2(1, 1), vec2(-1, 1), vec2(-1, -1)]
  corners.map(corner => tiles.center(tile) + 0.5 + corner * half)
}

fn add_line(edit sketch: Sketch, points: [Vec2], weight: F32, color: Rgb) {
  for (radius, shade) in [(weight + 0.45, ink), (weight, color)] {
    for k in 1..points.size {
      sketch.add(rod(points[k - 1], points[k], radius, shade, finish: :flat).unlit())
    }
  }
}
