import random
import shading { vec2 }
import ../rules/routes

fn open_except(closed: Patch) -> List<Bool> {
  List.filled_by(patches.count, patch => patch != closed)
}

fn Walker.expect_to_follow(edit self, route: [Patch], is_open: [Bool]) {
  @set_out(route)

  // It takes nine ticks to cross a patch.
  for _ in 0..9 * route.size {
    expect not @is_blocked(is_open)
    from = @at
    @step(is_open)
    expect is_open[@patch()] and (@at - from).length() < 1.14
  }

  expect @has_arrived() and @patch() == route.last()
}

test "it doesn't clip a closed patch whose center is already behind it" {
  var walker = Walker(vec2(9.9, 8))
  route = [vec2(5, 5), vec2(5, 15), vec2(5, 25), vec2(15, 25)].map(patches.at)
  walker.expect_to_follow(route, open_except(patches.at(vec2(15, 5))))
}

test "a shortcut that's only just clear isn't blocked by rounding, a step later" {
  is_open = open_except(680)
  var walker = Walker(vec2(222.28754, 188.95625))
  walker.set_out([walker.patch(), 675])
  walker.step(is_open)
  expect walker.route == [675] and not walker.is_blocked(is_open)
}

test "it's blocked by a patch that closes across its shortcut, and not by one that's beside it" {
  var walker = Walker(vec2(5, 5))
  walker.set_out([patches.at(vec2(55, 55))])
  for point in [vec2(25, 25), vec2(35, 25), vec2(55, 55)] {
    expect walker.is_blocked(open_except(patches.at(point)))
  }

  expect not walker.is_blocked(open_except(patches.at(vec2(45, 25))))
}

test "in any maze it keeps to open patches, and gets there in good time" (seed: u16) {
  var rng = random.new(seed)
  for _ in 0..20 {
    (x, y) = rng.float32_pair()
    var walker = Walker(vec2(x * 390, y * 210))
    is_open = List.filled_by(patches.count, patch => patch == walker.patch() or rng.below(6) > 0)
    worth = List.filled_by(patches.count, _ => Int(rng.below(1_000_000)))
    walker.expect_to_follow(routes.to_best(walker.patch(), is_open, worth), is_open)
  }
}

test "it cuts the corner of a route across an empty floor" {
  is_open = List.filled(patches.count, true)
  var walker = Walker(vec2(5, 5))
  walker.set_out([0, 1, 2, 2 + patches.across, 2 + 2 * patches.across])
  walker.step(is_open)
  expect walker.at.x == walker.at.y > 5
}
