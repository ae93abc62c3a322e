import shading { Vec2, vec2 }
import test_tabs { BrowserTab, css, wait }
import ../helpers/opening { choose_job, load, new_tab, open_undrawn }
import ../helpers/pressing { set_down_buckets, three_star_buckets }
import ../helpers/reading { listed, verdict }

with test_tabs

const first_key = "tireless-mop-stars-morning"
const no_stars: List<Text> = ["0", "0 closed", "0 closed", "0 closed", "0 closed", "0 closed"]

const one_star_buckets: List<Vec2> = [vec2(110, 110), vec2(300, 110)]

fn begin_first_job(tab: BrowserTab, buckets: [Vec2]) {
  choose_job(tab, :morning)
  set_down_buckets(tab, buckets)
  tab.press("h")
}

fn stars_given(tab: BrowserTab) -> Text? { verdict(tab).last() }

fn stars_listed(tab: BrowserTab) -> List<Text> {
  tab.click("Jobs")
  found = listed(tab)
  tab.click("Close")
  found
}

test "three stars survive a worse try, one that's left halfway, a reload and another tab's one" {
  set_time_limit(30m)
  (first, second) = (open_undrawn(), open_undrawn())
  second.press("p")
  begin_first_job(first, three_star_buckets)
  wait(20_200ms)
  expect stars_given(first) == "3 of 3 stars"

  // The next job is still offered, since it's open.
  begin_first_job(first, [])
  wait(20_200ms)
  expect stars_given(first) == "0 of 3 stars" and first.is_visible("Next job")
  begin_first_job(first, one_star_buckets)
  wait(10s)
  load(first)
  first.press("p")
  expect stars_listed(first) == ["3", "0", "0 closed", "0 closed", "0 closed", "0 closed"]

  begin_first_job(second, one_star_buckets)
  wait(20_200ms)
  expect stars_given(second) == "1 of 3 stars"
  expect stars_listed(first)[0] == "3" and stars_listed(second)[0] == "3"
  expect first.stored(:local, first_key) == "3"
}

test "when two tabs are inspected at the same moment, the better verdict is kept" {
  set_time_limit(20m)
  (first, second) = (open_undrawn(), open_undrawn())
  for tab in [first, second] { choose_job(tab, :morning) }
  set_down_buckets(first, three_star_buckets)
  set_down_buckets(second, one_star_buckets)
  for tab in [first, second] { tab.press("h") }
  wait(20_200ms)
  expect stars_given(first) == "3 of 3 stars" and stars_given(second) == "1 of 3 stars"
  expect stars_listed(second)[0] == "3" and first.stored(:local, first_key) == "3"
}

test "a job that's left just before the inspection earns nothing" {
  set_time_limit(20m)
  tab = open_undrawn()
  begin_first_job(tab, three_star_buckets)
  wait(19_800ms)
  expect tab.is_visible("0:01 left")
  tab.click("Start over")
  wait(2s)
  expect stars_listed(tab) == no_stars and tab.stored_keys(:local) == []
}

test "a tab that has missed another's save doesn't write over it" {
  set_time_limit(20m)
  tab = open_undrawn()
  tab.store(:local, first_key, "2", is_heard: false)
  begin_first_job(tab, one_star_buckets)
  wait(20_200ms)
  expect stars_given(tab) == "1 of 3 stars"
  expect tab.stored(:local, first_key) == "2" and stars_listed(tab)[0] == "2"
}

test "each job's stars are read back, and put back if they're saved over, spoiled or erased" {
  set_time_limit(10m)
  tab = new_tab()
  names: List<Text> = ["morning", "foul_water", "delivery", "cooks_place", "corners", "feast"]
  for k, name in names {
    tab.store(:local, "tireless-mop-stars-{name}", "{3 - k % 3}")
  }

  load(tab)
  worse: List<Text?> = ["2", "mop", none]
  for text in worse {
    tab.store(:local, first_key, text)
    wait(100ms)
    expect tab.stored(:local, first_key) == "3"
    expect stars_listed(tab) == ["3", "2", "1", "3", "2", "1"]
  }
}

test "nonsense counts as no stars, and a Best that's already saved stays" {
  set_time_limit(10m)
  tab = new_tab()
  tab.store(:local, "tireless-mop-best", "90")
  nonsense: List<Text> = ["", "mop", "null", "[3]", "-1", "4", "1.5", "9".repeat(400)]
  for text in nonsense {
    for job in Job.all { tab.store(:local, key_of(job), text) }
    load(tab)
    expect stars_listed(tab) == no_stars and tab.is_visible("Best 1:30")
  }
}

test "if storage is refused, stars last until the page is left" {
  set_time_limit(20m)
  tab = new_tab()
  tab.set_storage_full(true)
  load(tab)
  begin_first_job(tab, one_star_buckets)
  wait(20_200ms)
  tab.click("Free play")
  wait(400ms)
  expect stars_listed(tab)[..3] == ["1", "0", "0 closed"]
  expect tab.texts(css("[role=alert]")).all(text => text.is_blank())
  load(tab)
  expect stars_listed(tab) == no_stars
}
