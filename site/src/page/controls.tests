import shading { vec2 }
import test_tabs { css, wait }
import ../helpers/looking { color_at, draw_after, is_bare_tile, is_pale_blue }
import ../helpers/opening { open_drawn }
import ../helpers/pressing { point_at, tap_at }

with test_tabs

test "each key that works a control acts once, however long it's held" {
  set_time_limit(10m)
  tab = open_drawn()
  tab.set_gpu_drawing(false)
  tab.focus(css("canvas"))
  point_at(tab, vec2(120, 180))
  presses: List<(Text, Text)> = [
    ("p", "Chair (6 left), Pause"),
    ("h", "Chair (6 left), Hurry"),
    ("h", "Chair (6 left)"),
    ("b", "Bucket (2 left)"),
    ("c", "Chair (6 left)"),
    ("enter", "Chair (5 left)"),
  ]
  for (key, lit) in presses {
    tab.key_down(key)
    for _ in 0..3 {
      tab.key_repeat(key)
      wait(300ms)
      expect tab.texts(css("[aria-pressed=true]")).join(", ") == lit
    }

    tab.key_up(key)
  }
}

test "a second bucket comes out of the supply, and goes back when the game starts over" {
  set_time_limit(10m)
  tab = open_drawn()
  tab.set_gpu_drawing(false)
  tab.click("Bucket (2 left)")
  tap_at(tab, vec2(120, 180))
  draw_after(tab, 400ms)
  expect is_pale_blue(color_at(tab, 115, 165))
  expect tab.texts(css(".supplies button")) == ["Chair (6 left)", "Bucket (1 left)"]

  tab.set_gpu_drawing(false)
  tab.click("Start over")
  draw_after(tab, 400ms)
  expect is_bare_tile(color_at(tab, 115, 165)) and tab.is_visible("Bucket (2 left)")
}

test "P stops the clock, and Hurry triples it" {
  set_time_limit(10m)
  tab = open_drawn()
  tab.set_gpu_drawing(false)
  tab.press("p")
  wait(2s)
  expect tab.is_visible("Best 0:00")

  tab.click("Hurry")
  wait(1100ms)
  tab.click("Pause")
  wait(400ms)
  expect tab.is_visible("Best 0:03")
}
