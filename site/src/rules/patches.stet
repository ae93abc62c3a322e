// The mop thinks of the floor in patches, nine to a tile.
import shading { Vec2, vec2 }
import ./tiles

pub const size = 10
pub const across = tiles.width / size
pub const down = tiles.height / size
pub const count = across * down

// Patches are numbered in rows.
pub type Patch = Int where 0 <= it < count

pub fn at(point: Vec2) -> Patch {
  (point.y / size).to_int_clamped(0, down - 1) * across
    + (point.x / size).to_int_clamped(0, across - 1)
}

pub fn center(patch: Patch) -> Vec2 {
  (vec2(F32(patch % across), F32(patch / across)) + 0.5) * size
}

// The build tries every patch, which is easier than reasoning about how floats round.
const misplaced: Patch? = first_misplaced(count)

fn first_misplaced(end: Size) -> Patch? {
  require end <= count
  claim if result is none {
    every patch in 0..end { at(center(patch)) == patch }
  }

  for patch in 0..end {
    if at(center(patch)) != patch { return patch }
  }

  none
}

pub proof fn center_is_inside(patch: Patch) {
  claim at(center(patch)) == patch

  prove misplaced is none
}

pub fn tile_of(patch: Patch) -> Size {
  patch / across * size / tiles.tile_size * tiles.across + patch % across * size / tiles.tile_size
}

pub spec fn has_cell(patch: Patch, cell: Int) -> Bool {
  cell % tiles.width / size == patch % across and cell / tiles.width / size == patch / across
}

pub spec fn share_a_side(a: Patch, b: Patch) -> Bool {
  (a % across - b % across).abs() + (a / across - b / across).abs() == 1
}

pub fn neighbors(patch: Patch) -> List<Patch> {
  claim every other: Patch { result.has(other) == share_a_side(patch, other) }

  var found = List<Patch>()
  if patch % across > 0 { found.push(patch - 1) }
  if patch % across < across - 1 { found.push(patch + 1) }
  if patch >= across { found.push(patch - across) }
  if patch < count - across { found.push(patch + across) }
  found
}

// Whether a patch is in the rectangle that has `a` and `b` at opposite corners.
pub fn is_between(patch: Patch, a: Patch, b: Patch) -> Bool {
  min(a % across, b % across) <= patch % across <= max(a % across, b % across)
    and min(a / across, b / across) <= patch / across <= max(a / across, b / across)
}
