import shading { Vec2, direction, vec2 }
import ../world/furniture { Kind }
import ../world/hand { Gesture }

fn tap(edit kitchen: Kitchen, at: Vec2, kind: Kind = :chair) {
  for gesture in [Gesture.point(at), :press(kind), :release] { kitchen.make(gesture) }
}

fn post(k: Int) -> Vec2 { vec2(185, 135) + direction(F32(k) * 1.047) * 38 }

fn set_post(edit kitchen: Kitchen, k: Int) {
  for gesture in [Gesture.point(vec2(100, 30)), :press(:chair), :point(post(k)), :release] {
    kitchen.make(gesture)
  }
}

fn warns(kitchen: Kitchen) -> Bool { Report(kitchen).mop_news == "The mop can't reach a bucket!" }

// The mop has scrubbed two patches inside a ring of chairs, and is due for a rinse.
fn fenced_in() -> Kitchen {
  var kitchen = Kitchen(1)
  for k in 0..6 { set_post(edit kitchen, k) }
  expect not warns(kitchen)
  for _ in 0..240 { kitchen.step() }
  expect warns(kitchen)
  kitchen
}

test "the warning that the mop can't reach a bucket goes when its fence does" {
  var kitchen = fenced_in()
  for k in 0..6 { tap(edit kitchen, post(k) - vec2(0, 12)) }
  kitchen.step()
  expect kitchen.furniture.spare(:chair) == 6 and not warns(kitchen)
}

test "the warning follows each change to the fence, even while the clock is stopped" {
  var kitchen = fenced_in()
  for _ in 0..each(0, 50, 100) { kitchen.step() }
  k = each(0..6)
  tap(edit kitchen, post(k) - vec2(0, 12))
  expect not warns(kitchen)
  set_post(edit kitchen, k)
  expect warns(kitchen)

  // Another bucket outside the fence is no help.
  tap(edit kitchen, vec2(300, 100), kind: :bucket)
  expect kitchen.furniture.spare(:bucket) == 1 and warns(kitchen)
}

fn reason(clean_tiles: Int, stars: inspection.Stars, spoiled: List<Size> = []) -> Text {
  verdict = Inspection { seconds: 60, clean_tiles, spoiled, stars }
  reason_for(verdict, Terms { seconds: 60, goals: [60, 65, 69] })
}

test "the cook gives her reason" {
  expect reason(59, 0) == "59 of 91 tiles were clean, and she wanted 60."
  expect reason(60, 1) == "60 of 91 tiles were clean. The next star takes 65."
  expect reason(68, 2) == "68 of 91 tiles were clean. The next star takes 69."
  expect reason(69, 3) == "69 of 91 tiles were clean, which meets every goal."
  expect reason(70, 0, spoiled: [32]) == "A guarded tile got dirty: row 3, column 7."
  expect reason(70, 0, spoiled: [0, 90])
    == "Guarded tiles got dirty: row 1, column 1; row 7, column 13."
}
