import test_tabs { css, open_tab, wait }
import ./helpers/looking { draw_after, twin_after }
import ./helpers/opening { open_drawn, open_undrawn }
import ./helpers/reading { spoonfuls, wait_for_cook }

with test_tabs

test "the panel follows the paint from the floor to the bucket" {
  set_time_limit(10m)
  tab = open_drawn()
  expect tab.texts(css("thead th")) == ["Spoonfuls", "Floor", "Mop", "Buckets", "Spilled"]
  expect tab.texts(css(".dirt")) == ["Jam", "Soot", "Blue paint", "Yellow paint"]
  expect tab.texts(css(".news li")) == ["The mop is scrubbing.", "The cat is after the jam!"]
  spilled = spoonfuls(tab, 3)[3]
  expect spilled > 50 and spoonfuls(tab, 3) == [spilled, 0, 0, spilled]
  expect spoonfuls(tab, 0) == [0, 0, 0, 0]

  draw_after(tab, 10_400ms)
  expect tab.is_visible("The cat is asleep.") and spoonfuls(tab, 0)[3] > 50
  yellow = spoonfuls(tab, 3)
  expect yellow[2] > 0 and yellow[..3].sum() == yellow[3] == spilled
  clean = twin_after(600).score.clean_tiles()
  expect tab.texts(css(".score :is(h2, p)"))
    == ["Presentable", "{clean} of 91 tiles clean", "60 or more for 0:10", "Best 0:10"]
}

test "a browser with no GPU is told so" {
  expect open_tab("/").is_visible("This page needs WebGPU.")
}

test "the first try in README.md goes as it says" {
  set_time_limit(20m)
  tab = open_undrawn()
  for key in ["j", "enter"] { tab.press(key) }
  wait(400ms)
  for _ in 0..3 { tab.press("shift+tab") }
  for (arrow, times) in [("left", 10), ("right", 20)] {
    for _ in 0..times { tab.press(arrow) }
    for _ in 0..2 { tab.press("enter") }
  }

  tab.press("s")
  pleased = wait_for_cook(tab)
  expect pleased[..2]
    == ["The cook is pleased.", "69 of 91 tiles were clean, which meets every goal."]
  expect pleased[4..] == ["Next job", "3 of 3 stars"]

  tab.click("Try again")
  wait(400ms)
  tab.press("s")
  expect wait_for_cook(tab)[..2]
    == ["The cook is cross.", "55 of 91 tiles were clean, and she wanted 60."]
}
