// Following a route. A route turns at right angles, so the walker cuts whatever corners are clear.
import shading { Vec2 }
import ../rules/patches { Patch }
import ./clock { tick_seconds }

const cells_per_second: F32 = 68

// A line misses a patch if it passes this far from its center, which is just outside its corners.
// A shortcut has to have a little more room, so that rounding can't block it on the way.
const least_berth: F32 = patches.size * 0.708
const shortcut_berth: F32 = patches.size * 0.71

// `eased` trails just behind `at`, and so starts, turns and stops gently.
pub type Walker {
  pub readonly at: Vec2,
  pub readonly eased: Vec2,
  pub readonly route: List<Patch> = [],
}

pub fn Walker.new(at: Vec2) -> Walker { Walker { at, eased: at } }

pub fn Walker.patch(self) -> Patch { patches.at(@at) }

pub fn Walker.has_arrived(self) -> Bool { @route.is_empty() }

pub fn Walker.goal(self) -> Patch { @route.last() else @patch() }

// Whether something has been put in the way since it set out.
pub fn Walker.is_blocked(self, is_open: [Bool]) -> Bool {
  claim result or every patch in @route { is_open.get(patch) == true }

  next = @route.first() else return false
  @route.any(patch => not is_open[patch]) or not @can_see(next, is_open, least_berth)
}

pub fn Walker.set_out(edit self, take route: List<Patch>) { @route = route }

pub fn Walker.step(edit self, is_open: [Bool]) {
  // However it cuts corners, it ends up on the patch that it set out for.
  claim @goal() == old @goal()
  claim if old @has_arrived() { @has_arrived() }

  proof patches.center_is_inside(@goal())
  @eased = @eased.mix(@at, 0.15)
  while @route.size > 1 and @can_see(@route[1], is_open, shortcut_berth) { _ = @route.remove(0) }

  next = patches.center(@route.first() else return)
  stride = cells_per_second * tick_seconds
  if (next - @at).length() > stride {
    @at += (next - @at).normalize_or_zero() * stride
  } else {
    @at = next
    _ = @route.remove(0)
  }
}

// How much farther it would walk by this route than by a straight line to the same place.
pub fn Walker.detour(self, route: [Patch], is_open: [Bool]) -> F32 {
  var scout = Walker { ..self, route }, length: F32 = 0
  while not scout.has_arrived() {
    from = scout.at
    scout.step(is_open)
    length += (scout.at - from).length()
  }

  length - (scout.at - @at).length()
}

// Whether the straight line to a patch stays out of every closed one.
fn Walker.can_see(self, goal: Patch, is_open: [Bool], berth: F32) -> Bool {
  (here, line) = (@patch(), patches.center(goal) - @at)
  for patch, open in is_open {
    if open or patch == here or not patches.is_between(patch, here, goal) { continue }
    offset = patches.center(patch) - @at
    if offset.cross(line).abs() < berth * line.length() { return false }
  }

  true
}
