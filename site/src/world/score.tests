import shading { vec2 }

// Puts a blot in the middle of each of the first few tiles.
fn blots(count: Int) -> List<Int> {
  var grime = List.filled(patches.count, 0)
  for tile in 0..count {
    grime[patches.at(vec2(F32(tile % 13), F32(tile / 13)) * 30 + 15)] = 1_000_000
  }

  grime
}

test "a run lasts while 60 tiles are clean, and the best one is remembered" {
  var score = Score(blots(0))
  for dirty in [0, 31, 31] { score.recount(blots(dirty)) }
  expect (score.clean_tiles(), score.heading(), score.run) == (60, :presentable, 3)

  score.recount(blots(32))
  expect (score.heading(), score.run, score.best_run) == (:streaky, 0, 3)
  expect score.dirty_tiles() == List.filled_by(32, tile => tile)

  score.recount(blots(30))
  expect (score.run, score.best_run) == (1, 3) and score.just_cleaned == [30, 31]
}

test "a tile's nine patches count together" {
  var score = Score(blots(0))
  score.recount(List.filled(patches.count, most_on_clean_tile / 9))
  expect (score.clean_tiles(), score.heading()) == (91, :gleaming)
  score.recount(List.filled(patches.count, most_on_clean_tile / 9 + 1))
  expect (score.clean_tiles(), score.heading()) == (0, :modern_art)
}

test "the heading changes at 85, 60 and 42 clean tiles" {
  headings = [85, 84, 60, 59, 42, 41].map(clean => Score(blots(91 - clean)).heading().label)
  expect headings == ["Gleaming", "Presentable", "Presentable", "Streaky", "Streaky", "Modern art"]
}
