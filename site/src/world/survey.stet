// Measuring the floor.
import ../rules/mess { Mess }
import ../rules/patches { Patch }
import ../rules/tiles
import ../rules/wash { Dirt }

// All the dirt, of whatever kind, on the cells of one patch.
pub spec fn grime_on(mess: Mess, patch: Patch) -> Int {
  grime_before(mess, patch, tiles.cell_count)
}

spec fn grime_before(mess: Mess, patch: Patch, end: Int) -> Int {
  require 0 <= end <= tiles.cell_count

  if end == 0 { return 0 }
  grime = Dirt.all.sum(kind => mess.floor[end - 1].dirt(kind))
  grime_before(mess, patch, end - 1) + (if patches.has_cell(patch, end - 1) { grime } else { 0 })
}

pub fn grime_by_patch(mess: Mess) -> List<Int> {
  claim result.size == patches.count
    and every patch: Patch { result[patch] == grime_on(mess, patch) }

  var sums = List.filled(patches.count, 0)
  for y in 0..tiles.height {
    first_in_row = y / patches.size * patches.across
    for x in 0..tiles.width {
      invariant every patch: Patch {
        sums[patch] == grime_before(mess, patch, y * tiles.width + x)
      }

      sums[first_in_row + x / patches.size] += mess.floor[y * tiles.width + x].grime()
    }
  }

  sums
}
