// The list of jobs, and the panel for the one that's being played.
import icons { Icon }
import widgets/dialog
import ../rules/inspection { Stars, Verdict }
import ../rules/tiles
import ../world/jobs { Job }
import ./game
import ./panel { Gauge }
import ./report { Report, as_minutes, reason_for }
import ./stars

// The page's own keys aren't heard from inside a dialog.
pub view JobList() {
  <dialog.Dialog
    class="jobs"
    aria-label="Jobs"
    on.close={game.show_list(false)}
    on.keydown={if event.key is "j" | "J" and not event.repeat { game.show_list(false) }}
  >
    <h2>"Jobs"</h2>
    <p class="muted">"A star opens the next one."</p>
    <ol>
      for job in Job.all {
        is_open = stars.book.is_open(job)
        <li>
          <button disabled={not is_open} on.click={game.open(job)}>
            if not is_open { <Icon name={icons.lock}/> }
            {job.label}
          </button>
          <small class="muted">{as_minutes(job.terms().seconds)}</small>
          <StarRow earned={stars.book.of(job)}/>
        </li>
      }
    </ol>
    <footer class="row">
      <button on.click={game.open(none)}>"Free play"</button>
      <button class="ghost end" on.click={game.show_list(false)}>"Close"</button>
    </footer>
  </dialog.Dialog>
}

view StarRow(earned: Stars) {
  <span class="stars" role="img" aria-label="{earned} of 3 stars">
    for k in 0..3 {
      <span class.is-earned={k < earned}><Icon name={icons.star}/></span>
    }
  </span>
}

// Once the cook has come, the figures stay as she found them.
pub view JobBoard(job: Job, report: Report) {
  live terms = job.terms()
  live clean_tiles = report.verdict?.clean_tiles else report.score.clean_tiles()
  live seconds = report.verdict?.seconds else report.seconds

  <section class="score job" aria-label="Job">
    <h2>{job.label}</h2>
    <p role="timer">"{as_minutes(@terms.seconds - @seconds)} left"</p>
    <Gauge clean_tiles={@clean_tiles} goals={@terms.goals}/>
    <p>"{@clean_tiles} of {tiles.count} tiles clean"</p>
    <p>"Goals {@terms.goals[0]}, {@terms.goals[1]}, {@terms.goals[2]}"</p>
  </section>
  <section class="cook" aria-live="polite">
    if report.verdict is some(verdict) {
      <VerdictCard job={job} verdict={verdict}/>
    } else {
      <p>{jobs.brief(job)}</p>
      if not @terms.guarded.is_empty() {
        <small class="muted">"If a tile with a shield gets dirty, the job is lost."</small>
      }
      if game.progress is :briefing(_) { <Begin/> }
    }
  </section>
}

view Begin() {
  // Taking the focus scrolls to this button. If there's no room for both, the floor comes first.
  task show_floor {
    restart on game.games_begun

    Window.scroll("panel", 0, 0)
    Window.scroll_into_view("begin")
    Window.scroll("html", 0, 0)
  }

  fn begin() {
    game.toggle_pace(:paused)
    Window.focus("room")
  }

  <button id="begin" class="primary" autofocus on.click={begin()}>"Begin"</button>
}

// This leaves the focus alone, or an Enter that was meant for a chair could dismiss it.
view VerdictCard(job: Job, verdict: Verdict) {
  <div id="verdict" class="verdict" on.mount={Window.scroll_into_view("verdict")}>
    <header>
      <h3>
        if verdict.is_pleased() { "The cook is pleased." } else { "The cook is cross." }
      </h3>
      <StarRow earned={verdict.stars}/>
    </header>
    <p>{reason_for(verdict, job.terms())}</p>
    <div class="row">
      <button class="small" on.click={game.open(job)}>"Try again"</button>
      <button class="small" on.click={game.open(none)}>"Free play"</button>
      if job.next() is some(next) and stars.book.is_open(next) {
        <button class="small primary" on.click={game.open(next)}>"Next job"</button>
      }
    </div>
  </div>
}
