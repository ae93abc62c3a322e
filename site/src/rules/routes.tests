fn patch(x: Int, y: Int) -> Patch { y * patches.across + x }

fn dirt(spots: [(Patch, Int)]) -> List<Int> {
  var worth = List.filled(patches.count, 0)
  for (at, amount) in spots { worth[at] = amount }
  worth
}

// A wall runs down column 2, and may have a gap in one row.
fn walled(gap: Int?) -> List<Bool> {
  List.filled_by(patches.count, k => k % patches.across != 2 or gap == k / patches.across)
}

test "a far patch wins over a near one that's less dirty, even by way of a gap" {
  route = to_best(patch(1, 0), walled(1), dirt([(patch(0, 0), 8), (patch(3, 0), 9)]))
  expect route == [patch(1, 0), patch(1, 1), patch(2, 1), patch(3, 1), patch(3, 0)]
}

test "dirt behind a wall is left alone, and a row's end doesn't lead to the next row" {
  worth = dirt([(patch(0, 1), 1), (patch(3, 0), 9), (patch(patches.across - 1, 0), 9)])
  expect to_best(patch(1, 1), walled(none), worth) == [patch(1, 1), patch(0, 1)]
}

test "a tie goes to the nearer patch" {
  worth = dirt([(patch(5, 0), 7), (patch(9, 11), 7), (patch(20, 20), 7)])
  expect to_best(patch(9, 9), walled(none), worth).last() == patch(9, 11)
}

test "a mop that's boxed in, or has nothing to do, stays where it is" {
  expect to_best(50, List.filled(patches.count, false), dirt([(51, 9)])) == [50]
  expect to_best(50, walled(none), dirt([])) == [50]
}
