// Turns the screen's frames, which come at any rate, into the game's ticks. Times are in
// milliseconds.
import ../world/clock { ticks_per_second }
import ../world/hand { Gesture }
import ../world/kitchen { Kitchen }

// A hidden tab gets no frames, so the gap is limited.
const longest_frame = 100.0

pub type Frames { last_at: F64, ticks_due: F64 = 0.25 }

pub fn Frames.new(now: F64) -> Frames { Frames { last_at: now } }

// Makes the gestures that have come since the last frame, and returns how many ticks this one has.
pub fn Frames.next(
  edit self,
  now: F64,
  speed: F64,
  gestures: [Gesture],
  edit kitchen: Kitchen,
) -> Size {
  @ticks_due += ticks_in(min(now - @last_at, longest_frame)) * speed
  @last_at = now
  for gesture in gestures { kitchen.make(gesture) }

  var ticks: Size = 0
  while @ticks_due >= 1.0 { (@ticks_due, ticks) = (@ticks_due - 1.0, ticks + 1) }
  ticks
}

fn ticks_in(time: F64) -> F64 { time / 1000.0 * ticks_per_second }
