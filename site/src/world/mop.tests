import shading { vec2 }
import ../rules/tiles
import ../rules/wash { Wash }
import ./puddles

test "the mop goes to the bigger of two spills, though it's farther, and takes most of it up" {
  var mess = Mess(), mop = Mop(vec2(105, 105))
  (small, big) = (vec2(45, 105), vec2(305, 55))
  puddles.pour(edit mess, small, 5, Wash { water: 1000, jam: 30_000 })
  puddles.pour(edit mess, big, 5, Wash { soot: 20_000, blue_paint: 20_000 })
  mess.rinse(0, soak)

  while mop.chore is not :seeking { mop.step(edit mess) }
  while mop.chore is :seeking { mop.step(edit mess) }
  expect mop.walker.at == big

  while mop.chore is :scrubbing { mop.step(edit mess) }
  expect mess.floor[tiles.cell_at(big)].grime() < 40_000 / 4
  expect mess.floor[tiles.cell_at(small)].jam > 25_000
}
