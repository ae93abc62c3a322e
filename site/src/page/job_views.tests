import shading { Vec2, vec2 }
import test_tabs { BrowserTab, css, role, wait }
import ../helpers/looking { color_at, draw_after, is_wood }
import ../helpers/opening {
  choose_job, load, new_tab, open_undrawn, resize_for_looking, store_star,
}
import ../helpers/pressing { drag, press_at, set_down_buckets, tap_at }
import ../helpers/reading { figures, listed, verdict }

with test_tabs

test "the kitchen waits for the list, the first job waits for Begin, and left alone it earns nothing" {
  set_time_limit(30m)
  tab = open_undrawn()
  wait(30s)
  expect tab.is_visible("Best 0:23")
  tab.press("j")
  wait(400ms)
  expect listed(tab) == ["0", "0 closed", "0 closed", "0 closed", "0 closed", "0 closed"]
  before = tab.texts(css("aside"))
  wait(10s)
  expect tab.texts(css("aside")) == before
  tab.press("escape")
  expect not tab.is_visible(role(:dialog)) and tab.is_visible("59 of 91 tiles clean")
  wait(1s)
  expect tab.texts(css("aside")) != before

  choose_job(tab, :morning)
  for _ in 0..2 {
    expect figures(tab)
      == ["First Morning", "1:00 left", "81 of 91 tiles clean", "Goals 60, 65, 69"]
    expect tab.is_visible("Set down buckets near the spills.") and not tab.is_visible("Best 0:23")
    wait(10s)
  }

  tab.click("Begin")
  wait(59_500ms)
  expect figures(tab)[1] == "0:01 left" and verdict(tab) == []
  wait(600ms)
  expect figures(tab)[1..3] == ["0:00 left", "55 of 91 tiles clean"]
  expect verdict(tab) == [
    "The cook is cross.",
    "55 of 91 tiles were clean, and she wanted 60.",
    "Try again",
    "Free play",
    "0 of 3 stars",
  ]

  // This time the floor is presentable for far longer than Best.
  tab.click("Try again")
  wait(400ms)
  set_down_buckets(tab, two_star_buckets)
  tab.click("Begin")
  tab.press("h")
  wait(20_200ms)
  expect verdict(tab) == two_stars
  wait(20s)
  news = tab.texts(css(".news li"))
  expect test_tabs.becomes_true(5s, () => tab.texts(css(".news li")) != news)
  expect verdict(tab) == two_stars and figures(tab)[1..3] == ["0:00 left", "68 of 91 tiles clean"]

  tab.click("Next job")
  wait(400ms)
  expect figures(tab)[..2] == ["Yesterday's Water", "1:15 left"] and tab.is_visible("Begin")
  tab.click("Jobs")
  expect listed(tab) == ["2", "0", "0 closed", "0 closed", "0 closed", "0 closed"]
  tab.click("Free play")
  wait(1400ms)
  expect tab.is_visible("60 or more for 0:01") and tab.is_visible("Best 0:23")
}

const two_stars: List<Text> = [
  "The cook is pleased.",
  "68 of 91 tiles were clean. The next star takes 69.",
  "Try again",
  "Free play",
  "Next job",
  "2 of 3 stars",
]

const two_star_buckets: List<Vec2> = [vec2(100, 120), vec2(290, 120)]

type Manner = slow_screen | fast_screen | hurried | paused_halfway

test "the same moves get the same verdict at any frame rate, hurried, and with a pause" {
  set_time_limit(30m)
  manner = each(Manner.all)
  tab = open_undrawn()
  choose_job(tab, :morning)
  tab.set_frame_rate(match manner {
    :slow_screen => 20
    :fast_screen => 60
    else => 10
  })

  set_down_buckets(tab, two_star_buckets)
  tab.click("Begin")
  if manner is :hurried { tab.press("h") }
  if manner is :paused_halfway {
    wait(30_500ms)
    tab.press("p")
    wait(5s)
    expect figures(tab)[1] == "0:30 left" and not tab.is_visible("Begin")
    tab.press("p")
  }

  wait(match manner {
    :hurried => 20_200ms
    :paused_halfway => 29_700ms
    else => 60_200ms
  })

  expect verdict(tab) == two_stars
}

test "a job can be chosen, arranged, begun and started over by keys alone" {
  set_time_limit(10m)
  tab = open_undrawn()
  tab.press("j")
  tab.press("j")
  expect not tab.is_visible(role(:dialog))

  // An Enter that's held down on Jobs mustn't go on to choose one, and end the game in play.
  tab.focus("Jobs")
  tab.key_down("enter")
  tab.key_repeat("enter")
  tab.key_up("enter")
  expect tab.is_visible(role(:dialog)) and tab.is_focused("First Morning")

  // The Enter that chose it is still down when Begin takes the focus.
  tab.key_down("enter")
  wait(400ms)
  tab.key_repeat("enter")
  tab.key_up("enter")
  expect tab.is_focused("Begin")
  for _ in 0..3 { tab.press("shift+tab") }
  for key in ["c", "up", "enter", "enter"] { tab.press(key) }
  for _ in 0..3 { tab.press("tab") }
  tab.press("enter")
  wait(2100ms)
  expect figures(tab)[1] == "0:58 left" and tab.is_visible("Chair (5 left)")
  expect tab.is_focused(css("canvas"))

  tab.press_in("Start over", "enter")
  wait(2s)
  expect figures(tab)[..2] == ["First Morning", "1:00 left"] and tab.is_visible("Chair (6 left)")
  tab.press("p")
  wait(1100ms)
  expect figures(tab)[1] == "0:59 left" and not tab.is_visible("Begin")
}

test "a pause outlasts the list, and a drag that the list cuts short doesn't stick to the hand" {
  set_time_limit(10m)
  tab = open_undrawn()
  tab.press("p")
  press_at(tab, vec2(120, 180))
  wait(200ms)
  tab.press("j")
  tab.pointer_up()
  tab.click("Close")
  wait(2s)
  expect tab.is_visible("Best 0:00") and tab.is_visible("Chair (5 left)")
  tap_at(tab, vec2(45, 160))
  wait(400ms)
  expect tab.is_visible("Chair (6 left)")
}

fn chosen(tab: BrowserTab) -> List<Text> { tab.texts(css(".supplies [aria-pressed=true]")) }

test "a job chooses what to set down as it opens, and free play leaves the choice alone" {
  set_time_limit(10m)
  tab = open_undrawn()
  for job in Job.all { store_star(tab, job) }
  expect chosen(tab) == ["Chair (6 left)"]
  choose_job(tab, :morning)
  tap_at(tab, vec2(100, 120))
  wait(400ms)
  expect chosen(tab) == ["Bucket (1 left)"]
  tab.click("Chair (6 left)")
  expect chosen(tab) == ["Chair (6 left)"]
  tab.click("Start over")
  wait(400ms)
  expect chosen(tab) == ["Bucket (2 left)"]

  for k, job in Job.all {
    tab.press(if k < 3 { "c" } else { "b" })
    choose_job(tab, job)
    expect chosen(tab)[0].starts_with(if k < 3 { "Bucket" } else { "Chair" })
  }

  for (key, left) in [("b", "Bucket (2 left)"), ("c", "Chair (6 left)")] {
    choose_job(tab, :cooks_place)
    tab.press(key)
    tab.click("Jobs")
    tab.click("Free play")
    wait(400ms)
    tab.click("Start over")
    expect chosen(tab) == [left]
  }
}

test "the last job shows its barrels, shields and foul water, and then the cook when it's lost" {
  set_time_limit(20m)
  tab = new_tab()
  store_star(tab, :corners)
  load(tab)
  choose_job(tab, :feast)
  resize_for_looking(tab)
  drag(tab, vec2(285, 180), vec2(250, 60))
  draw_after(tab, 400ms)
  expect tab.texts(css(".supplies button")) == ["Chair (3 left)", "Bucket (2 left)"]
  expect tab.texts(css("tbody tr"))[1] == "Soot 0 0 300 300"
  (shield, water) = (color_at(tab, 15, 195), color_at(tab, 250, 115))
  expect is_wood(color_at(tab, 285, 164)) and shield.b > shield.r + 80 and water.g < 140
  expect color_at(tab, 236, -26).r < 120

  tab.set_gpu_drawing(false)
  tab.press("h")
  draw_after(tab, 3800ms)
  expect figures(tab)[1..3] == ["2:49 left", "69 of 91 tiles clean"]
  expect verdict(tab) == [
    "The cook is cross.",
    "A guarded tile got dirty: row 3, column 7.",
    "Try again",
    "Free play",
    "0 of 3 stars",
  ]
  (frame, apron) = (color_at(tab, 181, 80), color_at(tab, 236, -26))
  expect frame.r > 230 and frame.g < 40 and apron.r > 230 and apron.b > 220
}
