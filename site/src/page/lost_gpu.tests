// The page when the browser takes its GPU away for a while.
import shading { vec2 }
import test_tabs { css, wait }
import ../helpers/looking { color_at, draw_after, is_blue, is_cushion, is_pale_blue }
import ../helpers/opening { open_drawn }
import ../helpers/pressing { point_at, press_at, tap_at }

with test_tabs

test "the kitchen is as it was when a lost GPU comes back" {
  set_time_limit(10m)
  tab = open_drawn()
  tap_at(tab, vec2(120, 180))
  wait(100ms)
  tab.lose_gpu(missing_for: 1s)
  draw_after(tab, 2500ms)
  expect is_cushion(color_at(tab, 124, 169)) and is_blue(color_at(tab, 312, 140))
}

test "a bucket that's let go while the GPU is away doesn't follow the pointer afterward" {
  set_time_limit(10m)
  tab = open_drawn()
  tab.set_gpu_drawing(false)
  press_at(tab, vec2(195, 40))
  tab.lose_gpu(missing_for: 1s)
  wait(200ms)
  tab.pointer_up()
  wait(2500ms)
  point_at(tab, vec2(285, 40))
  draw_after(tab, 300ms)
  expect is_pale_blue(color_at(tab, 190, 35))
}

type Ending = lifted | canceled | by_enter

test "however a hold ends while the GPU is away, the next tap is a fresh one" {
  set_time_limit(20m)
  ending = each(Ending.all)
  tab = open_drawn()
  tab.set_gpu_drawing(false)
  match ending {
    :lifted | :canceled => press_at(tab, vec2(120, 178), by: :finger)
    :by_enter => tab.press_in(css("canvas"), "enter")
  }

  tab.lose_gpu(missing_for: 1s)
  wait(200ms)
  match ending {
    :lifted => tab.finger_up()
    :canceled => tab.cancel_touch()
    :by_enter => tab.press("enter")
  }

  wait(2500ms)
  expect tab.is_visible("Chair (5 left)")
  tap_at(tab, vec2(45, 160))
  wait(400ms)
  expect tab.is_visible("Chair (6 left)")
}
