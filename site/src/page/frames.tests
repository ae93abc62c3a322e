import shading { Vec2, vec2 }
import ../world/handling { kitchen_with, make_all, pressing_at, pulling }

const start: Vec2 = vec2(40, 190)
const length: F32 = 330

// `speed` is the game's, and `reports` is how many times a second the pointer says where it is.
// With none, it does so once a frame.
data Setting { frame_rate: Int, reports: Int? = none, speed: F64 = 1.0, phase: F64 = 0.0 }

// The water that a bucket loses to a drag at this many cells in each of the game's seconds. It's
// let go as the drag ends.
fn lost_to_drag(pace: Int, setting: Setting) -> Int {
  var kitchen = kitchen_with([(:bucket(0), start)]), frames = Frames(-setting.phase)
  var inputs = pressing_at(start).map(gesture => Input { gesture })
  var reported = 0, gone: F32 = 0
  report_gap = 1000.0 / F64(setting.reports else setting.frame_rate)
  for frame in 0..2 * setting.frame_rate {
    now = F64(frame) * 1000.0 / F64(setting.frame_rate)
    while gone < length and F64(reported + 1) * report_gap <= now + 0.001 {
      reported += 1
      gone = min(F32(F64(reported * pace) * report_gap / 1000.0 * setting.speed), length)
      moved_at = F64(reported) * report_gap
      inputs.push(Input { gesture: :point(start + vec2(gone, 0)), moved_at })
      if gone == length { inputs.push(Input { gesture: :release }) }
    }

    for _ in 0..frames.next(now, setting.speed, replace(edit inputs, []), edit kitchen) {
      kitchen.carry()
    }
  }

  expect kitchen.furniture.place_of(0) == start + vec2(length, 0)
  kitchen.mess.floor.sum(cell => cell.water)
}

test "a steady drag slops nothing at 360 or 400 cells a second, and slops at 450" {
  setting = Setting { frame_rate: each(60, 30, 20, 10) }
  expect lost_to_drag(each(360, 400), setting) == 0 and lost_to_drag(450, setting) > 0
}

type FrameRate = Int where 10 <= it <= 240
type Gentle = Int where 200 <= it <= 400
type Hasty = Int where 450 <= it <= 2000
type Pointer = each_frame | touch | mouse | fast_mouse

test "whether a steady drag slops depends on its pace, and not on the screen or the pointer" (
  frame_rate: FrameRate,
  pointer: Pointer,
  phase: u8,
  gentle: Gentle,
  hasty: Hasty,
) {
  set_time_limit(3m)
  reports = match pointer {
    :each_frame => none
    :touch => some(60)
    :mouse => some(125)
    :fast_mouse => some(1000)
  }

  setting = Setting { frame_rate, reports, phase: F64(phase) / 16.0 }
  for pace in [gentle, 400] { expect lost_to_drag(pace, setting) == 0 }
  for pace in [450, hasty] { expect lost_to_drag(pace, setting) > 0 }
}

test "in a hurried game, a drag's pace goes by the game's seconds" {
  setting = Setting { frame_rate: each(20, 30, 60, 144), speed: 3.0 }
  expect lost_to_drag(400, setting) == 0 and lost_to_drag(450, setting) > 0
}

type Jerk = Int where -24 <= it <= 24

// In this plain model, the bucket closes 35% of its gap to the hand in each frame.
test "at 60 frames a second, a bucket slops in just the frames in which it goes over seven cells" (
  jerks: [Jerk?; 30],
) {
  var kitchen = kitchen_with([(:bucket(0), start)])
  var frames = Frames(0.0)
  var hand = start + vec2(50, 0)
  make_all(edit kitchen, pulling(start, hand))
  for _ in 0..60 { kitchen.carry() }
  var bucket = kitchen.furniture.place_of(0)
  for k, jerk in jerks {
    (now, water) = (F64(k + 1) * 1000.0 / 60.0, copy kitchen.mess.buckets[0].water)
    hand.x = (hand.x + F32(jerk else 0)).clamp(20, 150)
    moved = Input { gesture: :point(hand), moved_at: now }
    inputs: List<Input> = if jerk is none { [] } else { [moved] }
    expect frames.next(now, 1.0, inputs, edit kitchen) == 1
    kitchen.carry()
    stride = (hand - bucket) * 0.35
    bucket += stride
    if (stride.length() - 7).abs() > 0.1 {
      expect (kitchen.mess.buckets[0].water < water) == (stride.length() > 7)
    }
  }
}

test "at 60 frames a second each frame has one tick, though the frames come a little unevenly" {
  var kitchen = kitchen_with([]), frames = Frames(0.0)
  for frame in 1..=60 {
    now = F64(frame) * 1000.0 / 60.0 + (if frame % 2 == 0 { 1.0 } else { -1.0 })
    expect frames.next(now, 1.0, [], edit kitchen) == 1
  }
}
