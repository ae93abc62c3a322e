// Keeps the stars that have been earned.
import ../rules/inspection { Stars }
import ../world/jobs { Job }
import ../world/star_book { StarBook }

pub var book = StarBook()

pub fn count(job: Job, stars: Stars) {
  if stars <= @book.of(job) { return }
  @book.count(job, stars)
}
