// The player's hand, which can touch only the chairs and the buckets.
import shading { Vec2 }
import ../rules/mess { BucketId, Mess, changed_only_at }
import ../rules/tiles
import ./furniture { Choice, Furniture }
import ./hurry { Haste, is_fast, steady_speed }
import ./outline
import ./puddles

// A press counts as a tap unless the hand strays farther than this.
const tap_slack: F32 = 4

// A press on bare floor brings out a new piece of the kind that's chosen. A toggle is a press if
// the hand is empty, and otherwise a release. `set_down` is a release that never counts as a tap.
pub type Gesture = point(Vec2) | press(Choice) | release | toggle(Choice) | set_down | leave

// The piece hangs `offset` from `carried`, which trails behind the hand. A bucket that's let go
// in a hurry carries on toward `left_at`, as if the hand had held still there.
pub data Grip {
  index: Size,
  offset: Vec2,
  carried: Vec2,
  haste: Haste,
  is_tap: Bool,
  left_at: Vec2? = none,
}

fn Grip.stride(self, toward: Vec2) -> Vec2 { (toward - @carried) * 0.35 }

// `lapse` is how many ticks it has had for its latest moves, as hurry.stet times them.
pub type Hand { pub readonly at: Vec2? = none, pub readonly grip: Grip? = none, lapse: F32 = 1 }

pub fn Hand.new() -> Hand { Hand {} }

pub fn Hand.set_lapse(edit self, ticks: F32) { @lapse = ticks }

fn Hand.is_holding(self) -> Bool { @grip is some(grip) and grip.left_at is none }

// The piece that it's moving, or else the one that a press would take.
pub fn Hand.piece(self, furniture: Furniture) -> Size? {
  if @grip is some(grip) { return grip.index }
  outline.piece_at(try @at, furniture.pieces)
}

pub fn Hand.is_over_tiles(self) -> Bool { @at is some(at) and tiles.keep_inside(at, 0) == at }

pub fn Hand.make(
  edit self,
  gesture: Gesture,
  edit furniture: Furniture,
  edit mess: Mess,
  mop_at: Vec2,
) {
  claim if gesture is :set_down { furniture.pieces.size == old furniture.pieces.size }

  match gesture {
    :point(at) => {
      @at = at
      if edit @grip is some(grip) and (at - grip.carried).length() > tap_slack {
        grip.is_tap = false
      }
    }
    :press(choice) | :toggle(choice) if not @is_holding() => {
      @finish_carry(edit furniture, edit mess, mop_at)
      @grab(choice, edit furniture, mop_at)
    }
    :press(_) => {}
    :set_down if @grip is some(grip) and grip.is_tap => @grip = none
    :release | :toggle(_) | :set_down => @let_go(edit furniture, mop_at)
    :leave => self = Hand { grip: if @is_holding() { none } else { @grip }, lapse: @lapse }
  }
}

fn Hand.grab(edit self, choice: Choice, edit furniture: Furniture, mop_at: Vec2) {
  at = @at else return
  if @piece(furniture) is some(index) {
    if not furniture.pieces[index].is_players() { return }
    @grip = Grip {
      index,
      offset: furniture.pieces[index].at - at,
      carried: at,
      haste: Haste(at),
      is_tap: true,
    }
  } else if @is_over_tiles() {
    index = furniture.add(choice, at, mop_at) else return
    @grip = Grip { index, offset: Vec2.zero(), carried: at, haste: Haste(at), is_tap: false }
  }
}

fn Hand.let_go(edit self, edit furniture: Furniture, mop_at: Vec2) {
  grip = @grip.take() else return
  if grip.is_tap {
    furniture.put_away(grip.index)
  } else {
    @grip = Grip { ..grip, left_at: grip.left_at else @at }
    @land(edit furniture, mop_at)
  }
}

// Sets down a piece that has been let go, unless it could still slop on its way.
fn Hand.land(edit self, edit furniture: Furniture, mop_at: Vec2) {
  grip = @grip else return
  at = grip.left_at else return
  is_bucket = furniture.pieces[grip.index].kind is :bucket(_)
  if is_bucket and is_fast(grip.stride(at)) { return }
  furniture.move(grip.index, at + grip.offset, mop_at)
  @grip = none
}

// A bucket that's still on its way goes the rest of it now, so that a press finds it there.
fn Hand.finish_carry(edit self, edit furniture: Furniture, edit mess: Mess, mop_at: Vec2) {
  proved require not @is_holding()
  claim (old self).slops_only_its_own(old furniture, old mess, mess)

  while @grip is not none {
    invariant (old self).slops_only_its_own(old furniture, old mess, mess)
    invariant @grip is none or @bucket(furniture) == (old self).bucket(old furniture)

    @carry(edit furniture, edit mess, mop_at)
  }
}

spec fn Hand.bucket(self, furniture: Furniture) -> BucketId? {
  grip = try @grip
  furniture.pieces.get(grip.index)?.bucket()
}

// Nothing slops but the bucket that's in the hand, or that it has just let go.
pub spec fn Hand.slops_only_its_own(self, furniture: Furniture, before: Mess, now: Mess) -> Bool {
  if @bucket(furniture) is some(bucket) {
    changed_only_at(before.buckets, now.buckets, [bucket])
  } else {
    identical(now, before)
  }
}

pub fn Hand.carry(edit self, edit furniture: Furniture, edit mess: Mess, mop_at: Vec2) {
  claim mess.strands == old mess.strands and mess.silt == old mess.silt
  claim mess.spilled == old mess.spilled
  claim (old self).slops_only_its_own(old furniture, old mess, mess)

  // It slops only in a tick in which the bucket itself moves fast.
  claim if old @grip is some(grip) and not identical(mess, old mess) {
    (furniture.pieces[grip.index].at - (old furniture).pieces[grip.index].at).length()
      > steady_speed
  }

  @land(edit furniture, mop_at)
  at = (@grip?.left_at else @at) else return
  if edit @grip is some(grip) { grip.haste.judge_move(at, @lapse, grip.stride(at)) }
  if edit @grip is some(grip) and not grip.is_tap and (at - grip.carried).length() > 0.1 {
    stride = grip.stride(at)
    grip.carried += stride
    piece = furniture.pieces[grip.index]
    furniture.move(grip.index, grip.carried + grip.offset, mop_at)
    moved = furniture.pieces[grip.index].at - piece.at
    if piece.kind is :bucket(bucket) and grip.haste.slops(moved) {
      puddles.slosh(edit mess, bucket, piece.at)
    }
  }
}
