const terms = Terms { seconds: 60, goals: [50, 60, 70], guarded: [0, 1, 2] }

fn floor_with(dirty: [Size]) -> List<Bool> { List.filled_by(91, tile => not dirty.has(tile)) }

test "the cook waits until time is up, however clean or dirty the unguarded tiles are" {
  clean_tiles = each(3, 91)
  is_clean = List.filled_by(91, tile => tile < clean_tiles)
  expect judge(terms, 59, is_clean) is none and judge(terms, 60, is_clean) is not none
}

test "a guarded tile that's dirty at any count, even the last, loses the job" {
  seconds = each(1, 59, 60)
  expect judge(terms, seconds, floor_with([0, 2, 40]))
    == Verdict { seconds, clean_tiles: 88, spoiled: [0, 2], stars: 0 }
}
