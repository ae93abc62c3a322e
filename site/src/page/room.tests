// The pointer and the keys in the kitchen.
import test_tabs { css, wait }
import ../helpers/looking { color_at, draw_after, is_bare_tile, is_cushion, is_pale_blue }
import ../helpers/opening { open_drawn, open_undrawn, resize_for_looking }
import ../helpers/pressing { drag, point_at, press_at, slide_finger_to, tap_at }

with test_tabs

test "a tap sets a chair down or puts it away, and a drag carries the bucket" {
  set_time_limit(10m)
  tab = open_drawn()
  tab.set_gpu_drawing(false)
  tap_at(tab, vec2(120, 180))
  tap_at(tab, vec2(45, 160))
  drag(tab, vec2(195, 40), vec2(285, 40))
  draw_after(tab, 200ms)
  expect is_cushion(color_at(tab, 124, 169)) and is_bare_tile(color_at(tab, 49, 159))
  expect is_pale_blue(color_at(tab, 280, 35)) and is_bare_tile(color_at(tab, 190, 52))
}

test "the arrow keys and Enter set a chair down" {
  set_time_limit(10m)
  tab = open_drawn()
  tab.set_gpu_drawing(false)
  tab.focus(css("canvas"))
  for _ in 0..6 { tab.press("left") }
  for key in ["enter", "down", "down", "enter"] { tab.press(key) }
  draw_after(tab, 200ms)
  expect is_cushion(color_at(tab, 139, 114))
}

test "Enter picks up a chair after it has found no bucket left to set down" {
  set_time_limit(10m)
  tab = open_drawn()
  tab.set_gpu_drawing(false)
  tab.press("b")
  for place in [vec2(300, 20), vec2(85, 160)] { tap_at(tab, place) }
  for key in ["down", "down", "down", "enter"] { tab.press(key) }
  for key in ["left", "left", "left", "left", "up", "up"] { tab.press(key) }
  for key in ["enter", "up", "up", "up", "enter"] { tab.press(key) }
  draw_after(tab, 200ms)
  expect is_cushion(color_at(tab, 49, 129))
}

type Mishap = on_the_wall | none_left | started_over | pointer_let_go

test "however the hand came to be empty, one Enter picks a chair up and the next puts it away" {
  set_time_limit(20m)
  mishap = each(Mishap.all)
  tab = open_drawn()
  tab.set_gpu_drawing(false)
  tab.press("b")
  if mishap is :none_left {
    for place in [vec2(300, 20), vec2(100, 20)] { tap_at(tab, place) }
  }

  point_at(tab, if mishap is :on_the_wall { vec2(120, -50) } else { vec2(120, 180) })
  if mishap is :pointer_let_go { tab.pointer_down() }
  tab.press_in(css("canvas"), "enter")
  if mishap is :pointer_let_go { tab.pointer_up() }
  wait(200ms)
  if mishap is :started_over { tab.press_in("Start over", "enter") }

  point_at(tab, vec2(45, 160))
  for left in [6, 7] {
    tab.press_in(css("canvas"), "enter")
    wait(400ms)
    expect tab.is_visible("Chair ({left} left)")
  }
}

test "holding Enter down on a chair doesn't put it away" {
  set_time_limit(10m)
  tab = open_drawn()
  tab.set_gpu_drawing(false)
  tab.focus(css("canvas"))
  point_at(tab, vec2(45, 160))
  tab.key_down("enter")
  tab.key_repeat("enter")
  wait(400ms)
  expect tab.is_visible("Chair (6 left)")
}

test "a right click sets nothing down, and nor does a second finger while the first is down" {
  set_time_limit(10m)
  tab = open_undrawn()
  tab.press("p")

  // The middle of the canvas is on the bucket, so that's moved away first.
  drag(tab, vec2(195, 50), vec2(285, 50))
  tab.right_click(css("canvas"))
  wait(400ms)
  expect tab.is_visible("Chair (6 left)")

  press_at(tab, vec2(120, 180), by: :finger)
  tap_at(tab, vec2(300, 180), by: :second_finger)
  slide_finger_to(tab, vec2(120, 100))
  tab.finger_up()
  wait(400ms)
  expect tab.is_visible("Chair (5 left)")
  tap_at(tab, vec2(120, 90), by: :finger)
  wait(400ms)
  expect tab.is_visible("Chair (6 left)")
}

test "the arrow keys stop the hand at the floor's edge" {
  set_time_limit(10m)
  tab = open_undrawn()
  tab.press("p")
  tab.focus(css("canvas"))
  for _ in 0..30 { tab.press("left") }
  for key in ["right", "right", "enter", "enter"] { tab.press(key) }
  resize_for_looking(tab)
  draw_after(tab, 400ms)

  // These are the two ends of the cushion of a chair at (25, 105).
  expect is_cushion(color_at(tab, 17, 93)) and is_cushion(color_at(tab, 33, 93))
  expect tab.is_visible("Chair (5 left)")
}
