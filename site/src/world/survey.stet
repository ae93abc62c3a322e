// Measuring the floor.
import ../rules/mess { Mess }
import ../rules/patches
import ../rules/tiles

// How much dirt there is on each patch, of all kinds together.
pub fn grime_by_patch(mess: Mess) -> List<Int> {
  var sums = List.filled(patches.count, 0)
  for y in 0..tiles.height {
    first_in_row = y / patches.size * patches.across
    for x in 0..tiles.width {
      sums[first_in_row + x / patches.size] += mess.floor[y * tiles.width + x].grime()
    }
  }

  sums
}
