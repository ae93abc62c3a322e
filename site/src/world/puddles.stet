// What water does by itself: it spreads over the tiles, runs along the grout, and dries.
import shading { Vec2, vec2 }
import ../rules/mess { BucketId, Mess, changed_only_at }
import ../rules/tiles { Cell, height, tile_size, width }
import ../rules/wash { Dirt, Wash }

// A film this thin stays where it's put, which is why the mop's streaks keep their shape.
const film = 1900
const grout_depth = 5000

// Water on the tiles is slow, so it's enough to visit one row in this many at each tick.
const row_stride = 6
const evaporation = 14

// Pours a round puddle, which is `depth` deep in the middle and thins toward its edge.
pub fn pour(edit mess: Mess, center: Vec2, radius: F32, depth: Wash) {
  claim mess.differs_only_on_floor(old mess)
  claim every kind: Dirt {
    added = mess.spilled.dirt(kind) - old mess.spilled.dirt(kind)
    if depth.dirt(kind) > 0 { added >= 0 } else { added == 0 }
  }

  for (cell, percent) in dome(center, radius) {
    mess.spill(
      cell,
      Wash.by_kind(depth.water * percent / 100, kind => depth.dirt(kind) * percent / 100),
    )
  }
}

// Slops a little of a bucket's water onto the floor.
pub fn slosh(edit mess: Mess, bucket: BucketId, center: Vec2) {
  claim changed_only_at(old mess.buckets, mess.buckets, [bucket])

  for (cell, percent) in dome(center, 6) { mess.slosh(bucket, cell, percent * 120) }
}

// The cells around a center, each with its depth as a percentage of the middle's.
fn dome(center: Vec2, radius: F32) -> List<(Cell, Int)> {
  (first, last) = (tiles.cell_at(center - radius), tiles.cell_at(center + radius))
  var cells = List<(Cell, Int)>()
  for y in first / width..=last / width {
    for x in first % width..=last % width {
      outward = (vec2(F32(x), F32(y)) + 0.5 - center).length_squared() / (radius * radius)
      cells.push((y * width + x, (100 - 100 * outward).to_int_clamped(0, 100)))
    }
  }

  cells
}

pub fn step(edit mess: Mess, tick: Size) {
  claim mess.differs_only_on_floor(old mess) and mess.spilled == old mess.spilled

  for y in tick % row_stride..height by row_stride {
    for x in 0..width {
      cell = y * width + x
      if mess.floor[cell].water == 0 { continue }
      mess.evaporate(cell, evaporation)
      if mess.floor[cell].water > film { spread(edit mess, x, y) }
    }
  }

  // Sweeping each way in turn stops the water from favoring one of them.
  is_backward = tick % 2 == 1
  for y in 0..height by tile_size { run_along(edit mess, y * width, 1, width, is_backward) }
  for x in 0..width by tile_size { run_along(edit mess, x, width, height, is_backward) }
}

fn spread(edit mess: Mess, x: Int, y: Int) {
  if x > 0 { seep(edit mess, x, y, x - 1, y) }
  if y > 0 { seep(edit mess, x, y, x, y - 1) }
  if x < width - 1 { seep(edit mess, x, y, x + 1, y) }
  if y < height - 1 { seep(edit mess, x, y, x, y + 1) }
}

fn seep(edit mess: Mess, x: Int, y: Int, to_x: Int, to_y: Int) {
  from = y * width + x
  drop = surface(mess, x, y) - surface(mess, to_x, to_y)
  water = min(drop, mess.floor[from].water - film) / 4
  if water > 0 { mess.flow(from, to_y * width + to_x, water) }
}

// How far the water stands above the face of the tiles.
fn surface(mess: Mess, x: Int, y: Int) -> Int {
  mess.floor[y * width + x].water - (if tiles.is_grout(x, y) { grout_depth } else { 0 })
}

// Levels each cell of one line of grout with the next.
fn run_along(edit mess: Mess, first: Cell, stride: Int, length: Int, is_backward: Bool) {
  for k in 1..length {
    here = first + stride * (if is_backward { length - k } else { k })
    surplus = (mess.floor[here].water - mess.floor[here - stride].water) / 2
    if surplus > evaporation { mess.flow(here, here - stride, surplus) }
    if surplus < -evaporation { mess.flow(here - stride, here, -surplus) }
  }
}
