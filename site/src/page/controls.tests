import shading { vec2 }
import test_tabs { css, wait }
import ../helpers/looking { color_at, draw_after, is_bare_tile, is_pale_blue }
import ../helpers/opening { choose_job, open_drawn, open_undrawn, reload, start_over }
import ../helpers/pressing { point_at, tap_at }
import ../helpers/reading { lit_paces }

with test_tabs

test "each key that works a control acts once, however long it's held" {
  set_time_limit(10m)
  tab = open_drawn()
  tab.set_gpu_drawing(false)
  tab.focus(css("canvas"))
  point_at(tab, vec2(120, 180))
  presses: List<(Text, Text)> = [
    ("p", "Chair (6 left), Pause"),
    ("h", "Chair (6 left), Hurry"),
    ("h", "Chair (6 left)"),
    ("b", "Bucket (2 left)"),
    ("c", "Chair (6 left)"),
    ("enter", "Chair (5 left)"),
  ]
  for (key, lit) in presses {
    tab.key_down(key)
    for _ in 0..3 {
      tab.key_repeat(key)
      wait(300ms)
      expect tab.texts(css("[aria-pressed=true]")).join(", ") == lit
    }

    tab.key_up(key)
  }
}

test "a second bucket comes out of the supply, and goes back when the game starts over" {
  set_time_limit(10m)
  tab = open_drawn()
  tab.set_gpu_drawing(false)
  tab.click("Bucket (2 left)")
  tap_at(tab, vec2(120, 180))
  draw_after(tab, 400ms)
  expect is_pale_blue(color_at(tab, 115, 165))
  expect tab.texts(css(".supplies button")) == ["Chair (6 left)", "Bucket (1 left)"]

  tab.set_gpu_drawing(false)
  tab.click("Start over")
  draw_after(tab, 400ms)
  expect is_bare_tile(color_at(tab, 115, 165)) and tab.is_visible("Bucket (2 left)")
}

test "P stops the clock, and Hurry triples it" {
  set_time_limit(10m)
  tab = open_drawn()
  tab.set_gpu_drawing(false)
  tab.press("p")
  wait(2s)
  expect tab.is_visible("Best 0:00")

  tab.click("Hurry")
  wait(1100ms)
  tab.click("Pause")
  wait(400ms)
  expect tab.is_visible("Best 0:03")
}

test "Show dirt stays on from one game to the next, and is off after a reload" {
  set_time_limit(10m)
  tab = open_undrawn()
  tab.click("Show dirt")
  start_over(tab)
  expect tab.is_checked("Show dirt")
  choose_job(tab, :morning)
  expect tab.is_checked("Show dirt")
  tab.click("Jobs")
  tab.click("Free play")
  wait(400ms)
  expect tab.is_visible("Best 0:00") and tab.is_checked("Show dirt")
  reload(tab)
  expect not tab.is_checked("Show dirt")
}

test "Hurry outlasts the list, no pace outlasts Start over, and a pause doesn't bring Begin back" {
  set_time_limit(10m)
  tab = open_undrawn()
  for button in ["Hurry", "Jobs", "Close"] { tab.click(button) }
  expect lit_paces(tab) == ["Hurry"]
  start_over(tab)
  expect lit_paces(tab) == []
  tab.click("Pause")
  start_over(tab)
  wait(2s)
  expect lit_paces(tab) == [] and tab.is_visible("60 or more for 0:02")

  choose_job(tab, :morning)
  expect lit_paces(tab) == ["Pause"] and tab.is_visible("Begin")
  tab.press("p")
  wait(1s)
  tab.press("p")
  expect lit_paces(tab) == ["Pause"] and not tab.is_visible("Begin")
}
