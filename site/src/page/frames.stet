// Turns the screen's frames, which come at any rate, into the game's ticks. Times are in
// milliseconds.
import ../world/clock { ticks_in }
import ../world/hand { Gesture }
import ../world/hurry { Stopwatch }
import ../world/kitchen { Kitchen }

// A hidden tab gets no frames, so the gap is limited.
const longest_frame = 100.0

// At 60 frames a second each frame earns one tick, give or take a little. If the count began at 0,
// it would always be on the brink of a tick, and frames would get none or two by turns.
const head_start = 0.25

// A gesture that's waiting for the next frame. If the hand moved to make it, `moved_at` says when.
pub data Input { gesture: Gesture, moved_at: F64? = none }

pub type Frames { last_at: F64, stopwatch: Stopwatch, ticks_due: F64 = head_start }

pub fn Frames.new(now: F64) -> Frames { Frames { last_at: now, stopwatch: Stopwatch(now) } }

// Makes the gestures that have come since the last frame, and returns how many ticks this one has.
pub fn Frames.next(
  edit self,
  now: F64,
  speed: F64,
  inputs: [Input],
  edit kitchen: Kitchen,
) -> Size {
  for input in inputs {
    if input.moved_at is some(time) { @stopwatch.note_move(time) }
  }

  kitchen.time_hand(@stopwatch.lapse(now, speed))
  for input in inputs { kitchen.make(input.gesture) }

  @ticks_due += ticks_in(min(now - @last_at, longest_frame)) * speed
  @last_at = now
  var ticks: Size = 0
  while @ticks_due >= 1.0 { (@ticks_due, ticks) = (@ticks_due - 1.0, ticks + 1) }
  if ticks > 0 { @stopwatch.note_tick(now) }
  ticks
}
