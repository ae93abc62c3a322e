import shading { vec2 }
import ../world/handling { bringing_chair_to, make_all, ring_around_mop, tapping_at }

fn warns(kitchen: Kitchen) -> Bool { Report(kitchen).mop_news == "The mop can't reach a bucket!" }

// The mop has scrubbed two patches inside a ring of chairs, and is due for a rinse.
fn fenced_in() -> Kitchen {
  var kitchen = Kitchen(1)
  for post in ring_around_mop { make_all(edit kitchen, bringing_chair_to(post)) }
  expect not warns(kitchen)
  for _ in 0..240 { kitchen.step() }
  expect warns(kitchen)
  kitchen
}

test "the warning that the mop can't reach a bucket goes when its fence does" {
  var kitchen = fenced_in()
  for post in ring_around_mop { make_all(edit kitchen, tapping_at(post - vec2(0, 12))) }
  kitchen.step()
  expect kitchen.furniture.spare(:chair) == 6 and not warns(kitchen)
}

test "the warning follows each change to the fence, even while the clock is stopped" {
  var kitchen = fenced_in()
  for _ in 0..each(0, 50, 100) { kitchen.step() }
  post = each(ring_around_mop)
  make_all(edit kitchen, tapping_at(post - vec2(0, 12)))
  expect not warns(kitchen)
  make_all(edit kitchen, bringing_chair_to(post))
  expect warns(kitchen)

  // Another bucket outside the fence is no help.
  make_all(edit kitchen, tapping_at(vec2(300, 100), choice: :bucket))
  expect kitchen.furniture.spare(:bucket) == 1 and warns(kitchen)
}

test "six seconds into free play, the cat regrets nothing" {
  var kitchen = Kitchen(1)
  for _ in 0..360 { kitchen.step() }
  expect Report(kitchen).cat_news == "The cat regrets nothing."
}

fn reason(clean_tiles: Int, stars: inspection.Stars, spoiled: List<Size> = []) -> Text {
  verdict = Verdict { seconds: 60, clean_tiles, spoiled, stars }
  reason_for(verdict, Terms { seconds: 60, goals: [60, 65, 69] })
}

test "the cook gives her reason" {
  expect reason(59, 0) == "59 of 91 tiles were clean, and she wanted 60."
  expect reason(60, 1) == "60 of 91 tiles were clean. The next star takes 65."
  expect reason(68, 2) == "68 of 91 tiles were clean. The next star takes 69."
  expect reason(69, 3) == "69 of 91 tiles were clean, which meets every goal."
  expect reason(70, 0, spoiled: [32]) == "A guarded tile got dirty: row 3, column 7."
  expect reason(70, 0, spoiled: [0, 90])
    == "Guarded tiles got dirty: row 1, column 1; row 7, column 13."
}
