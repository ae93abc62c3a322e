// Keeps the stars in the browser, for every game and every tab.
import storage
import ../rules/inspection { Stars }
import ../world/jobs { Job }
import ../world/star_book { StarBook }

const key_prefix = "tireless-mop-stars-"

// The page has its own copy, which lasts even if nothing can be stored.
pub var book = stored_book()

live other_tabs = storage.watch(key_prefix, on.outside_change: catch_up())

pub fn count(job: Job, stars: Stars) {
  if stars <= @book.of(job) { return }
  @book.count(job, stars)
  catch_up()
}

// The copy and the storage each take the most stars, as they do the longer time in record.stet.
fn catch_up() {
  for job in Job.all {
    stored = stored_stars(job)
    @book.count(job, stored)
    if stored < @book.of(job) { _ = Storage.set(:local, key_of(job), "{@book.of(job)}") }
  }
}

// Each job has its own key, so that saving one can't undo what another tab has saved for another.
fn key_of(job: Job) -> Text { "{key_prefix}{job.name}" }

fn stored_book() -> StarBook {
  var stored = StarBook()
  for job in Job.all { stored.count(job, stored_stars(job)) }
  stored
}

// Whatever can't be read counts as no stars.
fn stored_stars(job: Job) -> Stars {
  stars = Storage.get(:local, key_of(job))?.to_int() else return 0
  Stars.of(stars) else 0
}
