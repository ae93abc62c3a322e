import test_tabs { BrowserTab, css, wait }
import ../helpers/opening { load, new_tab, open_undrawn, reload, start_over }

with test_tabs

fn times(tab: BrowserTab) -> List<Text> { tab.texts(css(".score p"))[1..] }

test "the best time survives Start over, a reload and closing the page" {
  set_time_limit(20m)
  tab = open_undrawn()
  wait(30s)
  expect tab.is_visible("Best 0:23")
  start_over(tab)
  expect times(tab) == ["60 or more for 0:00", "Best 0:23"]
  reload(tab)
  expect times(tab) == ["60 or more for 0:00", "Best 0:23"]
  expect tab.stored_keys(:local) == [key]

  tab.close()
  expect times(open_undrawn()) == ["60 or more for 0:00", "Best 0:23"]
}

test "a run counts as it goes, and another tab's shorter one doesn't replace it" {
  set_time_limit(20m)
  first = open_undrawn()
  wait(12s)
  reload(first)
  expect times(first) == ["60 or more for 0:00", "Best 0:12"]

  second = open_undrawn()
  wait(5s)
  second.press("p")
  wait(19s)
  expect first.is_visible("Best 0:23")
  second.press("p")
  wait(10s)
  expect times(second) == ["60 or more for 0:15", "Best 0:23"]
  reload(second)
  expect second.is_visible("Best 0:23")
}

test "while two tabs race for the record, what's stored never goes down" {
  set_time_limit(10m)
  (first, second) = (open_undrawn(), open_undrawn())
  second.press("h")
  var seen = List<Int>()
  for _ in 0..21 {
    wait(100ms)
    seen.push(first.stored(:local, key)?.to_int() else 0)
  }

  expect seen == seen.sorted() and seen.last() == 6
  expect first.is_visible("Best 0:06") and second.is_visible("Best 0:06")
}

test "a tab that has missed another's save doesn't write over it" {
  set_time_limit(10m)
  tab = open_undrawn()
  tab.store(:local, key, "90", is_heard: false)
  wait(2s)
  expect tab.stored(:local, key) == "90" and tab.is_visible("Best 1:30")
}

test "the best time is put back if it's saved over, spoiled or erased while the page is open" {
  set_time_limit(10m)
  tab = new_tab()
  tab.store(:local, key, "90")
  load(tab)
  worse: List<Text?> = ["89", "mop", none]
  for text in worse {
    tab.store(:local, key, text)
    wait(100ms)
    expect tab.stored(:local, key) == "90" and tab.is_visible("Best 1:30")
  }
}

test "with nonsense stored, or with storage refused, the best time begins at nothing and lasts" {
  set_time_limit(20m)
  tab = new_tab()
  if each(true, false) { tab.store(:local, key, "mop") } else { tab.set_storage_full(true) }
  load(tab)
  expect tab.is_visible("Best 0:00")
  wait(30s)
  start_over(tab)
  expect times(tab) == ["60 or more for 0:00", "Best 0:23"]
  expect tab.texts(css("[role=alert]")).all(text => text.is_blank())
}

test "a stored time that no run could take counts as nonsense" {
  set_time_limit(10m)
  tab = new_tab()
  nonsense: List<Text> = ["", "null", "-5", "1.5", "1e99", "9".repeat(17), "9".repeat(400)]
  for text in nonsense {
    tab.store(:local, key, text)
    load(tab)
    expect tab.is_visible("Best 0:00")
  }
}
