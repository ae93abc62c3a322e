// Keeps the best time in the browser, for every game and every tab.
import storage
import ../world/best_time { BestTime }

const key = "tireless-mop-best"

// The page has its own copy, which lasts even if nothing can be stored.
pub var best = BestTime(stored_seconds())

live other_tabs = storage.watch(key, on.outside_change: catch_up())

pub fn count(run: Size) {
  if run <= @best.seconds { return }
  @best.count(run)
  catch_up()
}

// The copy and the storage each take the longer time. Storage has no lock, so this also puts back a
// time that another tab has saved over in the same instant.
fn catch_up() {
  stored = stored_seconds()
  @best.count(stored)
  if stored < @best.seconds { _ = Storage.set(:local, key, "{@best.seconds}") }
}

// Whatever can't be read counts as no time at all.
fn stored_seconds() -> Size {
  seconds = Storage.get(:local, key)?.to_int() else return 0
  Size.of(seconds) else 0
}
