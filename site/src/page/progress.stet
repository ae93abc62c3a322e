// Which game is in play, how far it has got, and at what pace.
import ../world/jobs { Job }

pub type Pace = paused | steady | hurried

// A job is `briefing` while it waits for Begin, and `judged` once the cook has come.
pub type Progress =
  | free_play(Pace)
  | briefing(Job)
  | running(Job, Pace)
  | skipping(Job)
  | judged(Job, Pace)

// With no job, it's free play.
pub fn Progress.opening(job: Job?) -> Progress {
  if job is some(opened) { :briefing(opened) } else { :free_play(:steady) }
}

pub fn Progress.job(self) -> Job? {
  match self {
    :free_play(_) => none
    :briefing(job) | :running(job, _) | :skipping(job) | :judged(job, _) => job
  }
}

// A skip has none, since it doesn't go by the clock.
pub fn Progress.pace(self) -> Pace? {
  match self {
    :briefing(_) => Pace.paused
    :skipping(_) => none
    :free_play(pace) | :running(_, pace) | :judged(_, pace) => pace
  }
}

pub fn Progress.can_skip(self) -> Bool { self is :briefing(_) | :running(_, _) | :skipping(_) }

// Turns Pause or Hurry on, or off if it's already on. Either begins a job that's waiting.
pub fn Progress.after_toggle(self, toggled: Pace) -> Progress {
  pace = if @pace() == toggled { Pace.steady } else { toggled }
  match self {
    :free_play(_) => :free_play(pace)
    :briefing(job) | :running(job, _) => :running(job, pace)
    :skipping(_) => self
    :judged(job, _) => :judged(job, pace)
  }
}

pub fn Progress.after_skip(self) -> Progress {
  if self is :briefing(job) | :running(job, _) { :skipping(job) } else { self }
}

pub fn Progress.after_verdict(self) -> Progress {
  match self {
    :running(job, pace) => :judged(job, pace)
    :skipping(job) => :judged(job, :steady)
    else => self
  }
}
