// The count of clean tiles, which is made once a second, and free play's run.
import ../rules/patches
import ../rules/tiles

// A tile is clean if it has no more dirt than a faint wash all over it would leave.
const most_on_clean_tile = 300 * tiles.tile_size * tiles.tile_size

// What the panel calls the floor in free play.
pub table Heading | label: Str    | least_clean: Int {
  gleaming        | "Gleaming"    | 85
  presentable     | "Presentable" | 60
  streaky         | "Streaky"     | 42
  modern_art      | "Modern art"  | 0
}

// `run` is for how many seconds the floor has been presentable or better. `just_cleaned` has the
// tiles that were dirty a second ago.
pub type Score {
  pub readonly is_clean: List<Bool>,
  pub readonly just_cleaned: List<Size> = [],
  pub readonly run: Size = 0,
  pub readonly best_run: Size = 0,
}
  claim @is_clean.size == tiles.count

pub fn Score.new(grime_by_patch: [Int]) -> Score {
  Score { is_clean: clean_by_tile(grime_by_patch) }
}

pub fn Score.clean_tiles(self) -> Int { @is_clean.count(is_clean => is_clean) }

pub fn Score.dirty_tiles(self) -> List<Size> {
  var dirty = List<Size>()
  for tile, is_clean in @is_clean {
    if not is_clean { dirty.push(tile) }
  }

  dirty
}

pub fn Score.heading(self) -> Heading {
  Heading.all.first_where(heading => @clean_tiles() >= heading.least_clean)
    else panic("the last one always fits")
}

// This is called once a second.
pub fn Score.recount(edit self, grime_by_patch: [Int]) {
  claim is_count_of(@is_clean, grime_by_patch)

  @just_cleaned.clear()
  for tile, is_clean in clean_by_tile(grime_by_patch) {
    if is_clean and not @is_clean[tile] { @just_cleaned.push(tile) }
    @is_clean[tile] = is_clean
  }

  @run = if @heading() is :gleaming | :presentable { @run + 1 } else { 0 }
  @best_run = max(@best_run, @run)
}

// A tile is clean just if its nine patches have at most 270,000 specks between them.
pub spec fn is_count_of(is_clean: [Bool], grime_by_patch: [Int]) -> Bool {
  is_clean.size == tiles.count and every tile in 0..tiles.count {
    is_clean[tile] == (grime_before(grime_by_patch, tile, grime_by_patch.size) <= 270_000)
  }
}

spec fn grime_before(grime_by_patch: [Int], tile: Int, end: Int) -> Int {
  require 0 <= end <= grime_by_patch.size

  if end == 0 { return 0 }
  is_on_tile = (end - 1) % 39 / 3 == tile % 13 and (end - 1) / 39 / 3 == tile / 13
  grime_before(grime_by_patch, tile, end - 1)
    + (if is_on_tile { grime_by_patch[end - 1] } else { 0 })
}

fn clean_by_tile(grime_by_patch: [Int]) -> List<Bool> {
  claim is_count_of(result, grime_by_patch)

  var sums = List.filled(tiles.count, 0)
  for patch, amount in grime_by_patch {
    invariant every tile in 0..tiles.count {
      sums[tile] == grime_before(grime_by_patch, tile, patch)
    }

    sums[patches.tile_of(patch)] += amount
  }

  sums.map(grime => grime <= most_on_clean_tile)
}
