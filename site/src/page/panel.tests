import test_tabs { BrowserTab, css }
import ../helpers/opening { choose_job, open_undrawn }
import ../helpers/reading { wait_for_cook }

with test_tabs

// How far it's filled, and then where each goal is marked.
fn gauge(tab: BrowserTab) -> List<Text?> {
  parts = tab.count(css(".gauge div"))
  List.filled_by(parts, k => tab.attribute(css(".gauge div:nth-child({k + 1})"), "style"))
}

test "the gauge shows the clean tiles against free play's goal, or a job's three" {
  set_time_limit(10m)
  tab = open_undrawn()
  expect gauge(tab) == ["width: 89%;", "left: 65%;"]
  choose_job(tab, :morning)
  expect gauge(tab) == ["width: 89%;", "left: 65%;", "left: 71%;", "left: 75%;"]
  expect tab.count(css(".gauge.is-short")) == 0
  tab.press("s")
  expect wait_for_cook(tab)[1].starts_with("55 of 91")
  expect gauge(tab)[0] == "width: 60%;" and tab.count(css(".gauge.is-short")) == 1
}
