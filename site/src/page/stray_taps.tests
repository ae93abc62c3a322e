import test_tabs { BoundingBox, BrowserTab, becomes_true, css, role, wait }
import ../visiting { choose, figures, floor_box, open_small, open_with_every_job, verdict }
import ../world/jobs { Job }

with test_tabs

// `across` and `down` are shares of the box's size.
fn spot_in(box: BoundingBox, across: F64 = 0.5, down: F64 = 0.5) -> Spot {
  Spot { x: box.x + box.width * across, y: box.y + box.height * down }
}

// The outermost element that takes presses, and where a spot is from its corner.
fn on_page(tab: BrowserTab, spot: Spot) -> (Text, Spot) {
  page = css(if tab.is_visible(role(:dialog)) { "dialog" } else { "html" })
  box = tab.bounding_box(page)
  (page, Spot { x: spot.x - box.x, y: spot.y - box.y })
}

// These press whatever is there.
fn tap(tab: BrowserTab, spot: Spot) {
  (page, at) = on_page(tab, spot)
  tab.finger_down(page, at.x, at.y)
  tab.finger_up()
}

fn click(tab: BrowserTab, spot: Spot) {
  (page, at) = on_page(tab, spot)
  tab.point_at(page, at.x, at.y)
  tab.pointer_down()
  tab.pointer_up()
}

fn on_floor(tab: BrowserTab, x: F64, y: F64) -> Spot {
  spot_in(floor_box(tab), across: x / 390.0, down: y / 210.0)
}

// Scrolls until the button's middle is as near to this height in the window as it'll go.
fn scroll_to(tab: BrowserTab, button: Str, y: F64) {
  tab.focus(button)
  tab.scroll_by(button, 0.0, spot_in(tab.bounding_box(button)).y - y)
}

test "a double tap on Jobs leaves the list up, and the job goes on when it's closed" {
  set_time_limit(20m)
  (width, height) = each((412, 800), (375, 553), (390, 700))
  tab = open_with_every_job(width, height)
  choose(tab, :morning)
  tab.tap("Begin")
  wait(1200ms)
  jobs = spot_in(tab.bounding_box("Jobs"))
  for _ in 0..2 {
    tap(tab, jobs)
    wait(200ms)
  }

  expect tab.is_visible(role(:dialog))
  tab.press("escape")
  wait(1s)
  expect figures(tab)[..2] == ["First Morning", "0:58 left"]
}

test "a tap that comes a second after Jobs works the button that's under it" {
  set_time_limit(10m)
  tab = open_with_every_job(412, 800)
  jobs = spot_in(tab.bounding_box("Jobs"))
  tap(tab, jobs)
  wait(1s)
  finger = BoundingBox { x: jobs.x, y: jobs.y, width: 1.0, height: 1.0 }
  under = Job.all.filter(job => tab.bounding_box(job.label).overlaps(finger))
  tap(tab, jobs)
  wait(300ms)
  expect under.size == 1 and figures(tab)[0] == under[0].label
}

test "wherever the page is scrolled, a double tap on Skip brings the cook" {
  set_time_limit(30m)
  tab = open_with_every_job(320, 568)
  for (y, across) in [(520.0, 0.95), (300.0, 0.05), (40.0, 0.5)] {
    choose(tab, :morning)
    for (left, top) in [(96.0, 120.0), (344.0, 164.0)] { tap(tab, on_floor(tab, left, top)) }
    scroll_to(tab, "Skip", y)
    skip = spot_in(tab.bounding_box("Skip"), across: across)
    for _ in 0..2 {
      tap(tab, skip)
      wait(200ms)
    }

    expect becomes_true(2s, () => verdict(tab) != [])
    expect verdict(tab)[1] == "70 of 91 tiles were clean, which meets every goal."
    expect verdict(tab).last() == "3 of 3 stars"
    wait(500ms)
  }
}

test "however the panel is scrolled, a tap on Skip's place just after the cook comes does nothing" {
  set_time_limit(30m)
  tab = open_with_every_job(667, 331)
  for (y, is_slow) in [(119.0, true), (119.0, false), (40.0, false), (290.0, false)] {
    choose(tab, :morning)

    // A test's skip takes no time, unless it has to wait two seconds for the GPU.
    if is_slow { tab.lose_gpu(missing_for: 0s) }
    scroll_to(tab, "Skip", y)
    skip = spot_in(tab.bounding_box("Skip"), across: 0.25)
    tap(tab, skip)
    expect becomes_true(4s, () => verdict(tab) != [])
    given = verdict(tab)
    wait(300ms)
    tap(tab, skip)
    wait(500ms)
    expect verdict(tab) == given and not tab.is_visible(role(:dialog))
  }
}

test "a double click on a job sets nothing down, and a click a second later does" {
  set_time_limit(20m)
  tab = open_small()
  tab.store(:local, "tireless-mop-stars-foul_water", "1")
  tab.resize(1160, 760)
  tab.click("Jobs")
  wait(300ms)
  job = spot_in(tab.bounding_box("The Cider Delivery"), across: 0.1)
  for _ in 0..2 {
    click(tab, job)
    wait(200ms)
  }

  wait(800ms)
  expect figures(tab)[0] == "The Cider Delivery" and tab.is_visible("Bucket (1 left)")
  click(tab, job)
  wait(300ms)
  expect tab.is_visible("Bucket (0 left)")
}

test "two quick clicks on Pause stop the game and set it going again" {
  set_time_limit(10m)
  tab = open_small()
  for is_paused in ["true", "false"] {
    tab.click("Pause")
    wait(200ms)
    expect tab.attribute("Pause", "aria-pressed") == is_paused
  }
}

// All that a stray press could change.
fn state(tab: BrowserTab) -> List<Text> {
  tab.texts(css("h2, .cook, .supplies button, [aria-pressed=true], :checked, details[open] li"))
}

// Each of these is in view after the one before it, and is covered, moved or removed by its press.
const tour: List<Text> = [
  "Jobs", "Close", "Jobs", "The Cook's Place", "Begin", "Start over", "Skip", "Try again", "Skip",
  "Next job", "Skip", "Free play",
]

test "just after any button has gone from under a press, nothing within 20 pixels of it answers" {
  set_time_limit(30m)
  (width, height, by_finger) = each((320, 568, true), (375, 553, false), (667, 331, false))
  tab = open_with_every_job(width, height)
  for button in tour {
    tab.focus(button)
    first = spot_in(tab.bounding_box(button))
    if by_finger { tap(tab, first) } else { click(tab, first) }
    wait(300ms)
    before = state(tab)
    for (x, y) in [(0.0, 0.0), (19.0, 0.0), (0.0, -19.0), (-13.0, 13.0)] {
      second = Spot { x: first.x + x, y: (first.y + y).clamp(1.0, F64(height) - 1.0) }
      if by_finger { tap(tab, second) } else { click(tab, second) }
      expect state(tab) == before
    }

    wait(400ms)
    expect state(tab) == before
  }
}

type Sequel = too_soon | later | farther | by_key

test "a press works once half a second is up, and at once if it's farther off or by a key" {
  set_time_limit(20m)
  (tab, sequel) = (open_with_every_job(545, 400), each(Sequel.all))
  tab.click("Jobs")
  wait(600ms)
  first = spot_in(tab.bounding_box("The Cook's Place"), across: 0.25)
  click(tab, first)
  wait(if sequel is :later { 510ms } else if sequel is :too_soon { 490ms } else { 200ms })
  if sequel is :by_key {
    tab.press_in(css("canvas"), "enter")
  } else {
    click(tab, Spot { ..first, x: first.x + (if sequel is :farther { 21.0 } else { 0.0 }) })
  }

  wait(300ms)
  expect tab.is_visible(if sequel is :too_soon { "Chair (3 left)" } else { "Chair (2 left)" })
}

test "a button that has moved still takes a quick second press, and so does a still one's neighbor" {
  set_time_limit(10m)
  tab = open_with_every_job(700, 1000)
  choose(tab, :morning)
  before = tab.bounding_box("Pause")
  click(tab, spot_in(before, down: 0.1))
  moved = tab.bounding_box("Pause")
  expect moved.y < before.y and tab.attribute("Pause", "aria-pressed") == "false"
  click(tab, spot_in(moved, across: 0.95, down: 0.9))
  expect tab.attribute("Pause", "aria-pressed") == "true"
  click(tab, spot_in(tab.bounding_box("Hurry"), across: 0.05, down: 0.9))
  expect tab.attribute("Hurry", "aria-pressed") == "true"
}

test "a finger that lands 25 pixels from its last tap works the button that has just come there" {
  set_time_limit(10m)
  tab = open_with_every_job(412, 800)
  tab.tap("Jobs")
  wait(600ms)
  first = spot_in(tab.bounding_box("The Midnight Feast"))
  tap(tab, first)
  wait(300ms)
  expect tab.is_visible("Begin")
  tap(tab, Spot { ..first, y: first.y + 25.0 })
  expect not tab.is_visible("Begin")
}
