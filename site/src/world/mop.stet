// The mop's one idea: go to the dirtiest patch, and scrub it.
import math { tau }
import shading { Vec2, direction, mix, modulo }
import ../rules/mess { Mess }
import ../rules/patches
import ../rules/routes
import ./clock { tick_seconds }
import ./strands { Head, Strand }
import ./survey
import ./walker { Walker }
import ../rules/tiles

// The water that a strand holds after a rinse.
pub const soak = 420_000

const scrub_seconds: F32 = 1.5

pub type Chore = seeking | scrubbing

// The head loops around the walker, `swing` cells from it. `turn` is 1 while it loops clockwise,
// and -1 while it loops the other way. `lean` is how far the handle's top is from being over its
// foot.
pub type Mop {
  pub readonly head: Head,
  pub readonly strands: List<Strand>,
  pub readonly walker: Walker,
  pub readonly chore: Chore = :scrubbing,
  pub readonly chore_seconds: F32 = 0,
  pub readonly lean: Vec2 = Vec2.zero(),
  swing: F32 = 0,
  swing_angle: F32 = 0,
  turn: F32 = 1,
  scrubs: Size = 0,
}

pub fn Mop.new(at: Vec2) -> Mop {
  head = Head { at }
  Mop { head, strands: strands.around(head), walker: Walker(at) }
}

pub fn Mop.step(edit self, edit mess: Mess) {
  @chore_seconds += tick_seconds
  is_open = List.filled(patches.count, true)
  match @chore {
    :seeking => if @walker.has_arrived() { @begin(:scrubbing) }
    :scrubbing => if @chore_seconds > scrub_seconds {
      @scrubs += 1
      @walker.set_out(routes.to_best(@walker.patch(), is_open, survey.grime_by_patch(mess)))
      @begin(:seeking)
    }
  }

  @walker.step(is_open)
  @swing_head()
  for edit strand in @strands {
    strand.follow(@head)
    strand.wipe(edit mess)
  }
}

fn Mop.begin(edit self, chore: Chore) { (@chore, @chore_seconds) = (chore, 0) }

fn Mop.swing_head(edit self) {
  @turn = mix(@turn, if @scrubs % 2 == 0 { 1 } else { -1 }, 0.05)
  @swing = mix(@swing, if @chore is :scrubbing { 4 + @chore_seconds * 8 } else { 7 }, 0.08)
  @swing_angle = modulo(@swing_angle + @turn * 7 * tick_seconds, tau)
  @head.angle = modulo(@head.angle + @turn * 1.8 * tick_seconds, tau)
  @head.curl = @turn * 0.5
  @head.at = tiles.keep_inside(@walker.eased + direction(@swing_angle) * @swing, 4)
  @lean = @lean.mix((@walker.at - @head.at) * 1.5, 0.2)
}
