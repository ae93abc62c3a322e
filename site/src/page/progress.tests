const waiting = Progress.opening(Job.morning)

test "a job opens paused, and Pause or Hurry begins it for good" {
  expect waiting.pace() == Pace.paused
  expect waiting.after_toggle(:paused) == :running(:morning, :steady)
  expect waiting.after_toggle(:hurried) == :running(:morning, :hurried)
  expect waiting.after_toggle(:paused).after_toggle(:paused) == :running(:morning, :paused)
}

test "a job keeps its pace when the cook comes, but goes on at the ordinary one after a skip" {
  pace = each(Pace.all)
  running = Progress.running(:morning, pace)
  expect running.after_verdict() == :judged(:morning, pace)
  expect running.after_skip().after_verdict() == :judged(:morning, :steady)
}

test "neither Pause nor Hurry ends a skip" {
  expect waiting.after_skip().after_toggle(each(Pace.all)) == :skipping(:morning)
}

test "nothing changes which game it is, and Skip works just when it's offered" (
  progress: Progress,
  pace: Pace,
) {
  for next in [progress.after_toggle(pace), progress.after_skip(), progress.after_verdict()] {
    expect next.job() == progress.job()
  }

  expect progress.can_skip() == (progress.after_skip() is :skipping(_))
}
