// Following a route. A route turns at right angles, so the walker cuts whatever corners are clear.
import shading { Vec2 }
import ../rules/patches { Patch }
import ./clock { tick_seconds }

const cells_per_second: F32 = 68

// `eased` trails just behind `at`, and so starts, turns and stops gently.
pub type Walker {
  pub readonly at: Vec2,
  pub readonly eased: Vec2,
  pub readonly route: List<Patch> = [],
}

pub fn Walker.new(at: Vec2) -> Walker { Walker { at, eased: at } }

pub fn Walker.patch(self) -> Patch { patches.at(@at) }

pub fn Walker.has_arrived(self) -> Bool { @route.is_empty() }

pub fn Walker.set_out(edit self, take route: List<Patch>) { @route = route }

pub fn Walker.step(edit self, is_open: [Bool]) {
  @eased = @eased.mix(@at, 0.15)
  while @route.size > 1 and @can_see(@route[1], is_open) { _ = @route.remove(0) }

  next = patches.center(@route.first() else return)
  stride = cells_per_second * tick_seconds
  if (next - @at).length() > stride {
    @at += (next - @at).normalize_or_zero() * stride
  } else {
    @at = next
    _ = @route.remove(0)
  }
}

fn Walker.can_see(self, goal: Patch, is_open: [Bool]) -> Bool {
  end = patches.center(goal)
  looks = ((end - @at).length() / 2).to_int_clamped(1, 1000)
  for look in 1..=looks {
    if not is_open[patches.at(@at.mix(end, F32(look) / F32(looks)))] { return false }
  }

  true
}
