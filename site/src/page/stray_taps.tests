import test_tabs { BoundingBox, BrowserTab, becomes_true, css, role, wait }
import ../helpers/opening { choose_job, open_undrawn, open_with_every_job, store_star }
import ../helpers/pressing { Pixel, Pointer, pixel_in, tap_at, tap_pixel, three_star_buckets }
import ../helpers/reading { figures, verdict }
import ../world/jobs { Job }

with test_tabs

// Scrolls until the button's middle is as near to this height in the window as it'll go.
fn scroll_to(tab: BrowserTab, button: Str, y: F64) {
  tab.focus(button)
  tab.scroll_by(button, 0.0, pixel_in(tab.bounding_box(button)).y - y)
}

test "a double tap on Jobs leaves the list up, and the job goes on when it's closed" {
  set_time_limit(20m)
  (width, height) = each((412, 800), (375, 553), (390, 700))
  tab = open_with_every_job(width, height)
  choose_job(tab, :morning)
  tab.tap("Begin")
  wait(1200ms)
  jobs = pixel_in(tab.bounding_box("Jobs"))
  for _ in 0..2 {
    tap_pixel(tab, jobs, :finger)
    wait(200ms)
  }

  expect tab.is_visible(role(:dialog))
  tab.press("escape")
  wait(1s)
  expect figures(tab)[..2] == ["First Morning", "0:58 left"]
}

test "a tap that comes a second after Jobs works the button that's under it" {
  set_time_limit(10m)
  tab = open_with_every_job(412, 800)
  jobs = pixel_in(tab.bounding_box("Jobs"))
  tap_pixel(tab, jobs, :finger)
  wait(1s)
  finger = BoundingBox { x: jobs.x, y: jobs.y, width: 1.0, height: 1.0 }
  under = Job.all.filter(job => tab.bounding_box(job.label).overlaps(finger))
  tap_pixel(tab, jobs, :finger)
  wait(300ms)
  expect under.size == 1 and figures(tab)[0] == under[0].label
}

test "wherever the page is scrolled, a double tap on Skip brings the cook" {
  set_time_limit(30m)
  tab = open_with_every_job(320, 568)
  for (y, across) in [(520.0, 0.95), (300.0, 0.05), (40.0, 0.5)] {
    choose_job(tab, :morning)
    for place in three_star_buckets { tap_at(tab, place, by: :finger) }
    scroll_to(tab, "Skip", y)
    skip = pixel_in(tab.bounding_box("Skip"), across: across)
    for _ in 0..2 {
      tap_pixel(tab, skip, :finger)
      wait(200ms)
    }

    expect becomes_true(2s, () => verdict(tab) != [])
    expect verdict(tab)[1] == "70 of 91 tiles were clean, which meets every goal."
    expect verdict(tab).last() == "3 of 3 stars"
    wait(500ms)
  }
}

test "however the panel is scrolled, a tap on Skip's place just after the cook comes does nothing" {
  set_time_limit(30m)
  tab = open_with_every_job(667, 331)
  for (y, is_slow) in [(119.0, true), (119.0, false), (40.0, false), (290.0, false)] {
    choose_job(tab, :morning)

    // A test's skip takes no time, unless it has to wait two seconds for the GPU.
    if is_slow { tab.lose_gpu(missing_for: 0s) }
    scroll_to(tab, "Skip", y)
    skip = pixel_in(tab.bounding_box("Skip"), across: 0.25)
    tap_pixel(tab, skip, :finger)
    expect becomes_true(4s, () => verdict(tab) != [])
    given = verdict(tab)
    wait(300ms)
    tap_pixel(tab, skip, :finger)
    wait(500ms)
    expect verdict(tab) == given and not tab.is_visible(role(:dialog))
  }
}

test "a double click on a job sets nothing down, and a click a second later does" {
  set_time_limit(20m)
  tab = open_undrawn()
  store_star(tab, :foul_water)
  tab.resize(1160, 760)
  tab.click("Jobs")
  wait(300ms)
  job = pixel_in(tab.bounding_box("The Cider Delivery"), across: 0.1)
  for _ in 0..2 {
    tap_pixel(tab, job, :mouse)
    wait(200ms)
  }

  wait(800ms)
  expect figures(tab)[0] == "The Cider Delivery" and tab.is_visible("Bucket (1 left)")
  tap_pixel(tab, job, :mouse)
  wait(300ms)
  expect tab.is_visible("Bucket (0 left)")
}

test "two quick clicks on Pause stop the game and set it going again" {
  set_time_limit(10m)
  tab = open_undrawn()
  for is_paused in ["true", "false"] {
    tab.click("Pause")
    wait(200ms)
    expect tab.attribute("Pause", "aria-pressed") == is_paused
  }
}

// All that a stray press could change.
fn state(tab: BrowserTab) -> List<Text> {
  tab.texts(css("h2, .cook, .supplies button, [aria-pressed=true], :checked, details[open] li"))
}

// Each of these is in view after the one before it, and is covered, moved or removed by its press.
const tour: List<Text> = [
  "Jobs", "Close", "Jobs", "The Cook's Place", "Begin", "Start over", "Skip", "Try again", "Skip",
  "Next job", "Skip", "Free play",
]

test "just after any button has gone from under a press, nothing within 20 pixels of it answers" {
  set_time_limit(30m)
  (width, height, pointer) =
    each((320, 568, Pointer.finger), (375, 553, Pointer.mouse), (667, 331, Pointer.mouse))
  tab = open_with_every_job(width, height)
  for button in tour {
    tab.focus(button)
    first = pixel_in(tab.bounding_box(button))
    tap_pixel(tab, first, pointer)
    wait(300ms)
    before = state(tab)
    for (x, y) in [(0.0, 0.0), (19.0, 0.0), (0.0, -19.0), (-13.0, 13.0)] {
      second = Pixel { x: first.x + x, y: (first.y + y).clamp(1.0, F64(height) - 1.0) }
      tap_pixel(tab, second, pointer)
      expect state(tab) == before
    }

    wait(400ms)
    expect state(tab) == before
  }
}

type Sequel = too_soon | later | farther | by_key

test "a press works once half a second is up, and at once if it's farther off or by a key" {
  set_time_limit(20m)
  (tab, sequel) = (open_with_every_job(545, 400), each(Sequel.all))
  tab.click("Jobs")
  wait(600ms)
  first = pixel_in(tab.bounding_box("The Cook's Place"), across: 0.25)
  tap_pixel(tab, first, :mouse)
  wait(if sequel is :later { 510ms } else if sequel is :too_soon { 490ms } else { 200ms })
  if sequel is :by_key {
    tab.press_in(css("canvas"), "enter")
  } else {
    tap_pixel(
      tab,
      Pixel { ..first, x: first.x + (if sequel is :farther { 21.0 } else { 0.0 }) },
      :mouse,
    )
  }

  wait(300ms)
  expect tab.is_visible(if sequel is :too_soon { "Chair (3 left)" } else { "Chair (2 left)" })
}

test "a button that has moved still takes a quick second press, and so does a still one's neighbor" {
  set_time_limit(10m)
  tab = open_with_every_job(700, 1000)
  choose_job(tab, :morning)
  before = tab.bounding_box("Pause")
  tap_pixel(tab, pixel_in(before, down: 0.1), :mouse)
  moved = tab.bounding_box("Pause")
  expect moved.y < before.y and tab.attribute("Pause", "aria-pressed") == "false"
  tap_pixel(tab, pixel_in(moved, across: 0.95, down: 0.9), :mouse)
  expect tab.attribute("Pause", "aria-pressed") == "true"
  tap_pixel(tab, pixel_in(tab.bounding_box("Hurry"), across: 0.05, down: 0.9), :mouse)
  expect tab.attribute("Hurry", "aria-pressed") == "true"
}

test "a finger that lands 25 pixels from its last tap works the button that has just come there" {
  set_time_limit(10m)
  tab = open_with_every_job(412, 800)
  tab.tap("Jobs")
  wait(600ms)
  first = pixel_in(tab.bounding_box("The Midnight Feast"))
  tap_pixel(tab, first, :finger)
  wait(300ms)
  expect tab.is_visible("Begin")
  tap_pixel(tab, Pixel { ..first, y: first.y + 25.0 }, :finger)
  expect not tab.is_visible("Begin")
}
