// The page in windows of every shape.
import test_tabs { BrowserTab, css, wait }
import ./helpers/opening {
  choose_job, load, new_tab, open_drawn, open_with_every_job, start_over, store_star,
}
import ./helpers/reading { floor_box, is_inside }
import ./world/jobs { Job }

with test_tabs

// The kitchen is the floor and ten cells on each side of it.
fn expect_in_view(tab: BrowserTab, width: Int, height: Int) {
  floor = floor_box(tab)
  expect floor.width * 410.0 / 390.0 >= 200.0 and is_inside(floor, width, height)
  expect height < 553 or is_inside(tab.bounding_box("Begin"), width, height)
  expect not tab.overflows_horizontally(css("html, aside"))
}

test "on a short phone or in a square window, a job opens with the floor and Begin in view" {
  set_time_limit(20m)
  (width, height) = each((375, 553), (320, 568), (960, 1000))
  tab = open_with_every_job(width, height)
  for job in [Job.morning, :feast] {
    choose_job(tab, job)
    expect_in_view(tab, width, height)
    start_over(tab)
    expect_in_view(tab, width, height)
  }
}

test "at a high zoom a job opens with the floor in view, and Begin can be scrolled to" {
  set_time_limit(20m)
  (width, height) = each((320, 256), (426, 240))
  tab = open_with_every_job(width, height)
  choose_job(tab, :morning)
  expect_in_view(tab, width, height)

  // A finger on the kitchen can't scroll, so some of the panel has to show.
  expect tab.bounding_box(css("aside")).y <= F64(height) - 48.0
  tab.scroll_by(css("aside"), 0.0, tab.bounding_box("Begin").y - 100.0)
  expect is_inside(tab.bounding_box("Begin"), width, height)
}

// These include the smallest window, and each side of the sizes at which the layout changes.
const widths = [320, 375, 544, 545, 553, 700, 1000]
const heights = [240, 400, 552, 553, 700, 1000]

test "in any window, the job with the most to say opens with the floor and Begin in view" {
  set_time_limit(30m)
  tab = open_with_every_job(320, 240)
  choose_job(tab, :feast)
  for width in widths {
    for height in heights {
      tab.resize(width, height)
      start_over(tab)
      expect_in_view(tab, width, height)
    }
  }
}

fn lose_job(tab: BrowserTab) {
  tab.press("s")
  expect test_tabs.becomes_true(2s, () => tab.is_visible("Try again"))
  tab.scroll_by(css(".verdict"), 0.0, 40.0)
}

test "however a job is opened, and however far the page was scrolled, the floor is in view" {
  set_time_limit(30m)
  (width, height) = each((320, 553), (426, 240), (700, 553))
  tab = open_with_every_job(width, height)
  tab.focus("Start over")
  for key in ["j", "enter"] { tab.press(key) }
  wait(300ms)
  expect_in_view(tab, width, height)

  tab.focus("Start over")
  tab.press("j")
  wait(600ms)
  tab.click(Job.cooks_place.label)
  wait(600ms)
  expect_in_view(tab, width, height)

  tab.click("Begin")
  tab.press_in("Start over", "enter")
  wait(300ms)
  expect_in_view(tab, width, height)
  for button in ["Try again", "Next job"] {
    lose_job(tab)
    wait(600ms)
    tab.click(button)
    wait(300ms)
    expect_in_view(tab, width, height)
  }
}

test "the page fits a phone" {
  set_time_limit(10m)
  tab = open_drawn()
  tab.resize(360, 740)
  expect not tab.overflows_horizontally(css("html, aside, .books"))
  expect tab.bounding_box(css("canvas")).width == 360.0
}

fn expect_whole_on_phone(tab: BrowserTab, target: Str) {
  expect is_inside(tab.bounding_box(target), 360, 640) and not tab.overflows_horizontally(target)
  expect not tab.overflows_horizontally(css("html, aside"))
}

test "the list, the brief and the verdict fit a phone" {
  set_time_limit(20m)
  tab = new_tab()
  store_star(tab, :corners)
  load(tab)
  choose_job(tab, :feast)
  tab.resize(360, 640)
  tab.click("Jobs")
  expect_whole_on_phone(tab, css("dialog"))
  tab.click("The Midnight Feast")
  wait(400ms)
  expect_whole_on_phone(tab, css(".cook"))
  expect_whole_on_phone(tab, css("canvas"))

  // A thumb has to scroll down for Hurry, and the verdict brings it back.
  tab.click("Hurry")
  wait(4s)
  expect_whole_on_phone(tab, css(".verdict"))
}
