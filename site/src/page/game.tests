import shading { Vec2, vec2 }
import test_tabs { BrowserTab, css, wait }
import ../helpers/looking { color_at, edges_below }
import ../helpers/opening { choose_job, open_drawn, open_undrawn, reload, store_star }
import ../helpers/pressing { point_at, press_at, tap_at, three_star_buckets }
import ../helpers/reading { figures, is_inside, listed, lit_paces, verdict, wait_for_cook }
import ../world/handling { dragging, make_all }
import ../world/playing { Move, play }
import ./report { reason_for }

with test_tabs

const cross: List<Text> = [
  "The cook is cross.",
  "55 of 91 tiles were clean, and she wanted 60.",
  "Try again",
  "Free play",
  "0 of 3 stars",
]

const three_stars: List<Text> = [
  "The cook is pleased.",
  "70 of 91 tiles were clean, which meets every goal.",
  "Try again",
  "Free play",
  "Next job",
  "3 of 3 stars",
]

fn arrange(tab: BrowserTab, buckets: [Vec2]) {
  choose_job(tab, :morning)
  for place in buckets { tap_at(tab, place) }
}

fn play_until(tab: BrowserTab, seconds_left: Int) {
  tab.click("Begin")
  wait(60_400ms - 1s * seconds_left)
  expect figures(tab)[1] == "0:{seconds_left.zero_pad(2)} left"
}

fn paces(tab: BrowserTab) -> List<Text> { tab.texts(css("aside > footer button")) }

test "at 5 frames a second the game runs at half speed" {
  set_time_limit(10m)
  tab = open_undrawn()
  choose_job(tab, :morning)
  tab.set_frame_rate(5)
  tab.click("Begin")
  wait(21s)
  expect figures(tab)[1] == "0:50 left"
}

test "there's no skipping in free play, or while the list is up" {
  set_time_limit(20m)
  tab = open_undrawn()
  expect paces(tab) == ["Pause", "Hurry", "Start over"]
  tab.press("s")
  wait(30s)
  expect tab.is_visible("59 of 91 tiles clean") and tab.is_visible("Best 0:23")

  choose_job(tab, :morning)
  expect paces(tab) == ["Pause", "Hurry", "Skip", "Start over"]
  expect tab.attribute("Skip", "data-tip") == "Skip to the inspection"
  tab.click("Begin")
  wait(2400ms)
  for key in ["j", "s"] { tab.press(key) }
  wait(2s)
  tab.click("Close")
  wait(2s)
  expect figures(tab)[1] == "0:56 left" and verdict(tab) == []
}

test "a skip of a job that's left alone earns nothing, and Try again brings Skip back" {
  set_time_limit(20m)
  tab = open_undrawn()
  arrange(tab, [])
  play_until(tab, 10)
  tab.click("Skip")
  expect wait_for_cook(tab) == cross and not tab.is_visible("Skip")

  tab.press("c")
  tab.click("Try again")
  wait(400ms)
  expect figures(tab)[1..3] == ["1:00 left", "81 of 91 tiles clean"]
  expect tab.is_visible("Begin") and tab.is_visible("Skip")
  expect tab.texts(css(".supplies [aria-pressed=true]")) == ["Bucket (2 left)"]
}

test "a skip's stars are kept, and neither a worse skip nor Best is counted against them" {
  set_time_limit(30m)
  tab = open_undrawn()
  wait(30s)
  arrange(tab, three_star_buckets)
  play_until(tab, 2)
  tab.press("s")
  expect wait_for_cook(tab) == three_stars
  reload(tab)
  tab.click("Jobs")
  expect listed(tab)[..3] == ["3", "0", "0 closed"]
  tab.click("Close")

  arrange(tab, [])
  play_until(tab, 10)
  tab.click("Skip")
  expect wait_for_cook(tab) == cross[..4] + ["Next job", "0 of 3 stars"]
  tab.click("Free play")
  wait(400ms)
  expect tab.is_visible("Best 0:23") and tab.stored(:local, "tireless-mop-stars-morning") == "3"
}

test "after a skip from a pause the mop mops on, and more presses change nothing" {
  set_time_limit(20m)
  tab = open_undrawn()
  arrange(tab, [vec2(110, 120), vec2(280, 120)])
  play_until(tab, 5)
  for key in ["p", "s", "s"] { tab.press(key) }
  given = wait_for_cook(tab)
  expect given[1] == "60 of 91 tiles were clean. The next star takes 65."
  expect given.last() == "1 of 3 stars" and lit_paces(tab) == []
  news = tab.texts(css(".news li"))
  expect test_tabs.becomes_true(5s, () => tab.texts(css(".news li")) != news)

  wait(60s)
  tab.press("s")
  wait(1s)
  expect verdict(tab) == given and lit_paces(tab) == []

  // S doesn't even end a pause now.
  for key in ["p", "s"] { tab.press(key) }
  wait(400ms)
  expect lit_paces(tab) == ["Pause"]
}

type Start = before_begin | hurried | by_keyboard

test "a skip of a whole job gives the verdict that waiting does" {
  set_time_limit(20m)
  (tab, start) = (open_undrawn(), each(Start.all))
  arrange(tab, three_star_buckets)
  if start is :hurried {
    tab.press("h")
    wait(1250ms)
  }

  if start is :by_keyboard {
    tab.focus("Hurry")
    for key in ["tab", "enter"] { tab.press(key) }
  } else {
    tab.click("Skip")
  }

  expect lit_paces(tab) == ["Skip"] and not tab.is_visible("Begin")
  expect wait_for_cook(tab) == three_stars and lit_paces(tab) == []
  expect figures(tab)[1] == "0:00 left" and tab.stored(:local, "tireless-mop-best") is none
}

test "a bucket that's in the hand is let go first, however far behind it is" {
  set_time_limit(20m)
  var twin = Job.morning.set_up()
  make_all(edit twin, dragging(vec2(96, 120), vec2(344, 164), choice: :bucket))
  play(edit twin, [])
  tab = open_undrawn()
  arrange(tab, [])
  press_at(tab, vec2(96, 120))
  point_at(tab, vec2(344, 164))
  tab.press("s")

  // The button is still down, but the bucket no longer follows.
  point_at(tab, vec2(30, 28))
  expect wait_for_cook(tab)[1] == twin.verdict.map(it => reason_for(it, Job.morning.terms()))
}

test "a chair that has been picked up and not moved stays on the floor" {
  set_time_limit(20m)
  tab = open_undrawn()
  arrange(tab, [])
  press_at(tab, vec2(45, 160))
  tab.press("s")
  tab.pointer_up()
  expect wait_for_cook(tab) == cross and tab.is_visible("Chair (6 left)")
}

// These keep the longest job from being lost.
fn guarding() -> List<Move> {
  [
    Move.tap(0, :chair, vec2(180, 56)),
    Move.tap(0, :chair, vec2(190, 90)),
    Move.tap(0, :chair, vec2(340, 136)),
    Move.tap(0, :bucket, vec2(80, 130)),
    Move.tap(0, :bucket, vec2(310, 120)),
  ]
}

fn reason_by_waiting(moves: [Move]) -> Text? {
  var twin = Job.feast.set_up()
  play(edit twin, moves)
  twin.verdict.map(waited => reason_for(waited, Job.feast.terms()))
}

// Each step of a test takes a few frames, so only a long job's skip can be caught halfway.
fn skip_last_job(moves: [Move]) -> BrowserTab {
  tab = open_undrawn()
  store_star(tab, :corners)
  choose_job(tab, :feast)
  for move in moves {
    tab.press(if move.choice is :chair { "c" } else { "b" })
    tap_at(tab, move.to)
  }

  tab.press("s")
  tab
}

test "a skip stops where a job is lost" {
  set_time_limit(20m)
  tab = skip_last_job([])
  expect wait_for_cook(tab)[1] == reason_by_waiting([])
  expect figures(tab)[1..3] == ["2:49 left", "69 of 91 tiles clean"]
}

test "a star for one job opens just the next, and two stars in the last lead to no Next job" {
  set_time_limit(20m)
  tab = skip_last_job(guarding())
  expect wait_for_cook(tab) == [
    "The cook is pleased.",
    "66 of 91 tiles were clean. The next star takes 70.",
    "Try again",
    "Free play",
    "2 of 3 stars",
  ]
  tab.click("Jobs")
  expect listed(tab) == ["0", "0 closed", "0 closed", "0 closed", "1 closed", "2"]
}

type Meddling = tap_on_chair | pause | hurry | list | lost_gpu

test "the longest skip gives the verdict that waiting does, whatever happens meanwhile" {
  set_time_limit(30m)
  (meddling, tab) = (each(Meddling.all), skip_last_job(guarding()))
  match meddling {
    :tap_on_chair => tab.click(css("canvas"))
    :pause => tab.press("p")
    :hurry => tab.press("h")
    :list => tab.press("j")
    :lost_gpu => tab.lose_gpu(missing_for: 1s)
  }

  expect lit_paces(tab) == ["Skip"] and figures(tab)[1] != "3:00 left"
  wait(3s)
  if meddling is :list {
    expect verdict(tab) == [] and listed(tab)[5] == "0"
    tab.click("Close")
  }

  expect wait_for_cook(tab)[1] == reason_by_waiting(guarding()) and lit_paces(tab) == []
  expect figures(tab)[1] == "0:00 left" and tab.is_visible("Chair (0 left)")
  expect tab.stored(:local, "tireless-mop-stars-feast") is not none

  // The hand works again.
  tab.click(css("canvas"))
  wait(400ms)
  expect tab.is_visible("Chair (1 left)")
}

test "a job that's left during a skip earns nothing, and the next game isn't skipped" {
  set_time_limit(20m)
  (starts_over, tab) = (each(true, false), skip_last_job(guarding()))
  expect figures(tab)[1] != "3:00 left" and verdict(tab) == []
  if starts_over {
    tab.click("Start over")
    wait(2400ms)
    expect figures(tab)[1] == "3:00 left" and lit_paces(tab) == ["Pause"]
  } else {
    tab.press("j")
    tab.click("Free play")
    wait(2400ms)
    expect tab.is_visible("Best 0:02") and lit_paces(tab) == [] and not tab.is_visible("Skip")
  }

  expect tab.stored(:local, "tireless-mop-stars-feast") is none
}

test "after a skip the picture has the cook, and the lines that the mop combed on the way" {
  set_time_limit(30m)
  tab = open_drawn()
  tab.set_gpu_drawing(false)
  arrange(tab, [])
  tab.set_gpu_drawing(true)
  tab.press("s")
  expect wait_for_cook(tab) == cross
  apron = color_at(tab, 236, -26)
  expect apron.r > 230 and apron.b > 220

  // The mop is paused, so only the skip can have left these.
  tab.press("p")
  wait(5s)
  expect edges_below(tab, vec2(70, 125)) > 8 and edges_below(tab, vec2(310, 120)) > 8
}

test "Skip is beside Pause and Hurry on a phone, and its verdict comes into view" {
  set_time_limit(20m)
  tab = open_undrawn()
  arrange(tab, [])
  tab.resize(360, 640)
  boxes = tab.bounding_boxes(css("aside > footer button"))
  expect boxes.size == 4 and boxes.all(box => box.y == boxes[0].y and box.x + box.width <= 360.0)
  expect not tab.overflows_horizontally(css("html, aside"))
  tab.tap("Skip")
  expect wait_for_cook(tab) == cross
  wait(400ms)
  expect is_inside(tab.bounding_box(css(".verdict")), 360, 640)
}
