// Turns the screen's frames, which come at any rate, into the game's ticks. Times are in
// milliseconds.
import ../world/clock { ticks_per_second }
import ../world/hand { Gesture }
import ../world/kitchen { Kitchen }

// A hidden tab gets no frames, so the gap is limited.
const longest_frame = 100.0

// `ticked_at` is the last frame that had a tick. `move_gaps` has, for each move of the hand since
// then, the time from the move before it.
pub type Frames {
  last_at: F64,
  ticked_at: F64,
  moved_at: F64,
  move_gaps: List<F64> = [],
  ticks_due: F64 = 0.25,
}

pub fn Frames.new(now: F64) -> Frames { Frames { last_at: now, ticked_at: now, moved_at: now } }

// Makes the gestures that have come since the last frame, and returns how many ticks this one has.
// `move_times` are when the hand moved meanwhile.
pub fn Frames.next(
  edit self,
  now: F64,
  speed: F64,
  gestures: [Gesture],
  move_times: [F64],
  edit kitchen: Kitchen,
) -> Size {
  @ticks_due += ticks_in(min(now - @last_at, longest_frame)) * speed
  @last_at = now
  for time in move_times { @move_gaps.push(time - replace(edit @moved_at, time)) }
  kitchen.make(:lapse(F32(ticks_in(@time_moving()) * max(speed, 1.0))))
  for gesture in gestures { kitchen.make(gesture) }

  var ticks: Size = 0
  while @ticks_due >= 1.0 { (@ticks_due, ticks) = (@ticks_due - 1.0, ticks + 1) }
  if ticks > 0 { (@ticked_at, @move_gaps) = (now, []) }
  ticks
}

// How long the hand's moves since the last tick took. A pointer doesn't report in step with the
// frames, so that may be longer than they were. A gap of about two frames or more was a rest.
fn Frames.time_moving(self) -> F64 {
  since_tick = @last_at - @ticked_at
  max(since_tick, @move_gaps.filter(gap => gap < 1.9 * since_tick).sum())
}

fn ticks_in(time: F64) -> F64 { time / 1000.0 * ticks_per_second }
