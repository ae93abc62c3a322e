import shading { Vec2, vec2 }
import test_tabs { BrowserTab, css, wait }
import ../visiting { figures, listed, open_small, tap_at, verdict }

with test_tabs

const cross: List<Text> = [
  "The cook is cross.",
  "55 of 91 tiles were clean, and she wanted 60.",
  "Try again",
  "Free play",
  "0 of 3 stars",
]

const three_stars: List<Text> = [
  "The cook is pleased.",
  "70 of 91 tiles were clean, which meets every goal.",
  "Try again",
  "Free play",
  "Next job",
  "3 of 3 stars",
]

const for_three: List<Vec2> = [vec2(96, 120), vec2(344, 164)]

fn arrange(tab: BrowserTab, buckets: [Vec2]) {
  visiting.choose(tab, :morning)
  for place in buckets { tap_at(tab, place) }
}

fn play_until(tab: BrowserTab, seconds_left: Int) {
  tab.click("Begin")
  wait(60_400ms - 1s * seconds_left)
  expect figures(tab)[1] == "0:{seconds_left.zero_pad(2)} left"
}

fn wait_for_cook(tab: BrowserTab) -> List<Text> {
  expect test_tabs.becomes_true(1500ms, () => verdict(tab) != [])
  verdict(tab)
}

fn paces(tab: BrowserTab) -> List<Text> { tab.texts(css("aside > footer button")) }
fn lit(tab: BrowserTab) -> List<Text> { tab.texts(css("aside > footer [aria-pressed=true]")) }

test "there's no skipping in free play, or while the list is up" {
  set_time_limit(20m)
  tab = open_small()
  expect paces(tab) == ["Pause", "Hurry", "Start over"]
  tab.press("s")
  wait(30s)
  expect tab.is_visible("59 of 91 tiles clean") and tab.is_visible("Best 0:23")

  visiting.choose(tab, :morning)
  expect paces(tab) == ["Pause", "Hurry", "Skip", "Start over"]
  expect tab.attribute("Skip", "data-tip") == "Skip to the inspection"
  tab.click("Begin")
  wait(2400ms)
  for key in ["j", "s"] { tab.press(key) }
  wait(2s)
  tab.click("Close")
  wait(2s)
  expect figures(tab)[1] == "0:56 left" and verdict(tab) == []
}

test "a skip of a job that's left alone earns nothing, and Try again brings Skip back" {
  set_time_limit(20m)
  tab = open_small()
  arrange(tab, [])
  play_until(tab, 10)
  tab.click("Skip")
  expect wait_for_cook(tab) == cross and not tab.is_visible("Skip")

  tab.press("c")
  tab.click("Try again")
  wait(400ms)
  expect figures(tab)[1..3] == ["1:00 left", "81 of 91 tiles clean"]
  expect tab.is_visible("Begin") and tab.is_visible("Skip")
  expect tab.texts(css(".supplies [aria-pressed=true]")) == ["Bucket (2 left)"]
}

test "a skip's stars are kept, and neither a worse skip nor Best is counted against them" {
  set_time_limit(30m)
  tab = open_small()
  wait(30s)
  arrange(tab, for_three)
  play_until(tab, 2)
  tab.press("s")
  expect wait_for_cook(tab) == three_stars
  tab.reload()
  wait(300ms)
  tab.click("Jobs")
  expect listed(tab)[..3] == ["3", "0", "0 closed"]
  tab.click("Close")

  arrange(tab, [])
  play_until(tab, 10)
  tab.click("Skip")
  expect wait_for_cook(tab) == cross[..4] + ["Next job", "0 of 3 stars"]
  tab.click("Free play")
  wait(400ms)
  expect tab.is_visible("Best 0:23") and tab.stored(:local, "tireless-mop-stars-morning") == "3"
}

test "after a skip from a pause the mop mops on, and more presses change nothing" {
  set_time_limit(20m)
  tab = open_small()
  arrange(tab, [vec2(110, 120), vec2(280, 120)])
  play_until(tab, 5)
  for key in ["p", "s", "s"] { tab.press(key) }
  given = wait_for_cook(tab)
  expect given[1] == "60 of 91 tiles were clean. The next star takes 65."
  expect given.last() == "1 of 3 stars" and lit(tab) == []
  news = tab.texts(css(".news li"))
  expect test_tabs.becomes_true(5s, () => tab.texts(css(".news li")) != news)

  wait(60s)
  tab.press("s")
  wait(1s)
  expect verdict(tab) == given and lit(tab) == []

  // S doesn't even end a pause now.
  for key in ["p", "s"] { tab.press(key) }
  wait(400ms)
  expect lit(tab) == ["Pause"]
}

type Start = before_begin | hurried | by_keyboard

test "a skip of a whole job gives the verdict that waiting does" {
  set_time_limit(20m)
  (tab, start) = (open_small(), each(Start.all))
  arrange(tab, for_three)
  if start is :hurried {
    tab.press("h")
    wait(1250ms)
  }

  if start is :by_keyboard {
    tab.focus("Hurry")
    for key in ["tab", "enter"] { tab.press(key) }
  } else {
    tab.click("Skip")
  }

  expect lit(tab) == ["Skip"] and not tab.is_visible("Begin")
  expect wait_for_cook(tab) == three_stars and lit(tab) == []
  expect figures(tab)[1] == "0:00 left" and tab.stored(:local, "tireless-mop-best") is none
}
