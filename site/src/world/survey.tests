import shading { vec2 }
import ../rules/wash { Wash }

test "a cell's dirt of every kind counts toward the patch that it's in, and no other" {
  point = each(vec2(0, 0), vec2(9.5, 10), vec2(10, 9.5), vec2(123, 47), vec2(389.5, 209.5))
  var mess = Mess()
  mess.spill(tiles.cell_at(point), Wash {
    water: 99,
    jam: 1,
    soot: 2,
    blue_paint: 4,
    yellow_paint: 8,
  })

  grime = grime_by_patch(mess)
  expect grime[patches.at(point)] == 15 and grime.sum() == 15
  expect (patches.center(patches.at(point)) - point).max_abs_component() <= 5
}
