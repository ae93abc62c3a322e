// The marks on tiles. Each is a bright line with a dark edge, and ignores the room's light, so that
// it shows on any stain, by day or night.
import shading { Rgb, Vec2, sin, srgb, vec2, white }
import ../rules/tiles
import ./shapes { box, cone, rod }
import ./sketch { Sketch }

const ink: Rgb = srgb(0x2a1812)
const orange: Rgb = srgb(0xff7a1a)
const gold: Rgb = srgb(0xffd23c)
const navy: Rgb = srgb(0x24408e)
const red: Rgb = srgb(0xf01e28)

// A thin frame leaves the swirls inside it in view.
pub fn add_dirty(edit sketch: Sketch, tile: Size) {
  add_line(edit sketch, square(tile, 12), 0.55, orange)
}

// A guarded tile has a gold border, and a shield in its middle.
pub fn add_guarded(edit sketch: Sketch, tile: Size) {
  add_line(edit sketch, square(tile, 14), 0.7, gold)
  middle = tiles.center(tile) + 0.5
  for (half, color) in [(F32(6), ink), (F32(5.3), gold), (F32(4), navy)] {
    sketch.add(box(middle - vec2(0, 2), vec2(half, half - 1.5), color).unlit())
    (root, tip) = (middle + vec2(0, half - 4.2), middle + vec2(0, half * 1.6 - 1))
    sketch.add(cone(root, tip, half, 0.1, color, finish: :flat).unlit())
  }
}

// A heavy frame and an arrow point out a tile that has lost the job.
pub fn add_spoiled(edit sketch: Sketch, tile: Size, time: F32) {
  add_line(edit sketch, square(tile, 14.5), 1.6, red)
  tip = tiles.center(tile) + vec2(0.5, sin(time * 6) * 2 - 8)
  for (rim, color) in [(F32(1.2), white), (F32(0), red)] {
    neck = tip - vec2(0, 11 + rim)
    sketch.add(box(neck - vec2(0, 5), vec2(3 + rim, 6.5), color).unlit())
    sketch.add(cone(neck, tip + vec2(0, rim * 2), 8 + rim * 2, 0.1, color, finish: :flat).unlit())
  }
}

// A tile's first row and column are grout, so its face is half a cell off its center.
fn square(tile: Size, half: F32) -> List<Vec2> {
  corners = [vec2(-1, -1), vec2(1, -1), vec2(1, 1), vec2(-1, 1), vec2(-1, -1)]
  corners.map(corner => tiles.center(tile) + 0.5 + corner * half)
}

fn add_line(edit sketch: Sketch, points: [Vec2], weight: F32, color: Rgb) {
  for (radius, shade) in [(weight + 0.45, ink), (weight, color)] {
    for k in 1..points.size {
      sketch.add(rod(points[k - 1], points[k], radius, shade, finish: :flat).unlit())
    }
  }
}
