// When a bucket is hurried, and so slops. On a slow screen even a gentle hand moves in jumps, and
// the bucket darts after it, so the bucket's own speed isn't enough to go by. The rule has
// three steps. frames.stet takes the first in each frame, and `Hand.carry` the others at each tick.
import shading { Vec2 }
import ./clock { ticks_in }

// Neither the hand nor a bucket is fast unless it goes more than this many cells in a tick.
pub const steady_speed: F32 = 7

// In a long frame the hand may go this far for each tick after the first, since the frame's timing
// may be a little out.
const lenient_speed: F32 = 7.3

// A wait between two moves that's this many frames or more was a rest, and earns the hand no time.
const frames_of_rest = 1.9

// ## 1. How long did the hand have?

// Times are in milliseconds. `ticked_at` is the last frame that had a tick. `gaps` has, for each
// move since then, the time from the move before it.
pub type Stopwatch { ticked_at: F64, moved_at: F64, gaps: List<F64> = [] }

pub fn Stopwatch.new(now: F64) -> Stopwatch { Stopwatch { ticked_at: now, moved_at: now } }

pub fn Stopwatch.note_move(edit self, time: F64) {
  @gaps.push(time - replace(edit @moved_at, time))
}

pub fn Stopwatch.note_tick(edit self, now: F64) { (@ticked_at, @gaps) = (now, []) }

// How long, in ticks, the hand has had for the moves that the next tick will see. A pointer doesn't
// report in step with the frames, so that may be longer than they were. `speed` is the game's, and
// the hand keeps the ordinary time even if that's 0.
pub fn Stopwatch.lapse(self, now: F64, speed: F64) -> F32 {
  since_tick = now - @ticked_at
  moving = @gaps.filter(gap => gap < frames_of_rest * since_tick).sum()
  F32(ticks_in(max(since_tick, moving)) * max(speed, 1.0))
}

// ## 2. Did it go too far in that time?

// A piece `is_hurried` from a fast move of the hand until the piece slows down. `seen_at` is where
// the last tick found the hand.
pub type Haste { seen_at: Vec2, is_hurried: Bool = false }

pub fn Haste.new(hand_at: Vec2) -> Haste { Haste { seen_at: hand_at } }

// This is done at each tick. `stride` is the step that the piece is about to take after the hand.
pub fn Haste.judge_move(edit self, hand_at: Vec2, lapse: F32, stride: Vec2) {
  allowed = steady_speed + max(lapse - 1, 0) * lenient_speed
  if (hand_at - @seen_at).length() > allowed { @is_hurried = true }
  if not is_fast(stride) { @is_hurried = false }
  @seen_at = hand_at
}

// ## 3. Did the bucket go fast too?

// It takes both. A bucket that's carried gently still jumps past other pieces, and one that's
// hurried against the counter goes nowhere.
pub fn Haste.slops(self, moved: Vec2) -> Bool { @is_hurried and is_fast(moved) }

pub fn is_fast(step: Vec2) -> Bool { step.length() > steady_speed }
