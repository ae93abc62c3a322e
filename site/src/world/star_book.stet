// The most stars that each job has earned. It outlasts any one game.
import ../rules/inspection { Stars }
import ./jobs { Job }

pub type StarBook { stars: List<Stars> }
  claim @stars.size == Job.all.size
  // No star is ever lost, and no job closes again, whatever methods are added later.
  claim every method {
    every job: Job {
      @of(job) >= old @of(job) and (@is_open(job) or not old @is_open(job))
    }
  }

pub fn StarBook.new() -> StarBook { StarBook { stars: List.filled(Job.all.size, Stars(0)) } }

pub fn StarBook.of(self, job: Job) -> Stars { @stars[Int(job)] }

pub fn StarBook.count(edit self, job: Job, stars: Stars) {
  claim @of(job) >= stars and (@of(job) == stars or @of(job) == old @of(job))
  claim every other: Job { other == job or @of(other) == old @of(other) }

  @stars[Int(job)] = max(@of(job), stars)
}

// The first job is open, and a star opens the next.
pub fn StarBook.is_open(self, job: Job) -> Bool { Int(job) == 0 or @stars[Int(job) - 1] > 0 }
