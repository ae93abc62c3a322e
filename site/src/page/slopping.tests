// Buckets that are carried on the page, on screens of every speed.
import shading { vec2 }
import test_tabs { BrowserTab, TestColor, wait }
import ../helpers/looking { color_at, draw_after, is_cushion, is_pale_blue }
import ../helpers/opening { choose_job, open_drawn }
import ../helpers/pressing { drag, point_at, press_at, tap_at }

with test_tabs

// Nothing else changes the picture of the floor while the game is paused.
fn slops_while_paused(frame_rate: Int, cells_per_second: Int) -> Bool {
  tab = open_drawn()
  tab.press("p")
  wait(100ms)
  before = List.filled_by(20, k => color_at(tab, 235 + F32(k), 50))

  tab.set_gpu_drawing(false)
  tab.set_frame_rate(frame_rate)
  press_at(tab, vec2(195, 50))
  for frame in 1..=110 * frame_rate / cells_per_second {
    point_at(tab, vec2(195 + F32(frame * cells_per_second) / F32(frame_rate), 50))
    wait(1s / frame_rate)
  }

  tab.pointer_up()
  tab.set_frame_rate(10)
  draw_after(tab, 300ms)
  expect is_pale_blue(color_at(tab, 298, 35))
  List.filled_by(20, k => color_at(tab, 235 + F32(k), 50)) != before
}

test "a bucket that's hurried on a fast screen slops though the game is paused" {
  set_time_limit(10m)
  expect slops_while_paused(144, 720)
}

test "during a pause, a bucket slops just if it's hurried, on any screen" {
  set_time_limit(20m)
  (frame_rate, is_hurried) = (each(240, 20), each(true, false))
  expect slops_while_paused(frame_rate, if is_hurried { 720 } else { 240 }) == is_hurried
}

// Drags a bucket along the near edge of the floor, with one move in each frame.
fn drag_steadily(tab: BrowserTab, from: F32, to: F32, cells_per_second: Int, frame_rate: Int) {
  (stride, length) = (F32(cells_per_second) / F32(frame_rate), (to - from).abs())
  tab.set_gpu_drawing(false)
  tab.set_frame_rate(frame_rate)
  press_at(tab, vec2(from, 190))
  for frame in 1..=(length / stride).ceil().to_int_clamped(1, 1000) {
    point_at(tab, vec2(from, 190).mix(vec2(to, 190), min(F32(frame) * stride / length, 1)))
    wait(1s / frame_rate)
  }

  tab.pointer_up()
  tab.set_frame_rate(10)
  draw_after(tab, 400ms)
  expect is_pale_blue(color_at(tab, to - 5, 175))
}

fn near_edge(tab: BrowserTab) -> List<TestColor> {
  List.filled_by(12, k => color_at(tab, 160 + F32(k) * 4, 190))
}

test "a steady drag slops nothing at 360 or 400 cells a second, and slops at 450, on a slow screen" {
  set_time_limit(30m)
  (frame_rate, tab) = (each(30, 10), open_drawn())
  tab.set_gpu_drawing(false)
  choose_job(tab, :morning)
  tap_at(tab, vec2(90, 190))
  draw_after(tab, 300ms)
  dry = near_edge(tab)
  drag_steadily(tab, 90, 360, 360, frame_rate)
  drag_steadily(tab, 360, 90, 400, frame_rate)
  expect near_edge(tab) == dry
  drag_steadily(tab, 90, 360, 450, frame_rate)
  expect near_edge(tab) != dry
}

test "a flick within one frame leaves puddles on its way, and a tap straight after still works" {
  set_time_limit(10m)
  tab = open_drawn()
  tab.press("p")
  wait(100ms)
  splashes = [vec2(142.5, 50), vec2(108, 50), vec2(86, 50)]
  before = splashes.map(at => color_at(tab, at.x, at.y))

  drag(tab, vec2(195, 50), vec2(45, 50))
  tap_at(tab, vec2(100, 180))
  draw_after(tab, 500ms)
  expect is_pale_blue(color_at(tab, 40, 35)) and is_cushion(color_at(tab, 104, 169))
  for k, at in splashes { expect color_at(tab, at.x, at.y).r < before[k].r - 5 }
}
