// The page: the kitchen, and a panel beside it.
import browser
import widgets/tooltips
import ./page/controls { PaceButtons, Supplies, Toolbar }
import ./page/game
import ./page/job_views { JobBoard, JobList }
import ./page/panel { Advice, Books, News, Scoreboard }
import ./page/record
import ./page/room { Room }
import ./page/stray_taps

view Page() {
  <main class="dark" on.mount={stray_taps.guard(element)} on.keydown={controls.press_key(event)}>
    <Room/>
    <aside id="panel">
      <header>
        <h1>"The Tireless Mop"</h1>
        <p>
          "It won't stop, and it won't listen. You can only move its buckets and put chairs in its way."
        </p>
      </header>
      if game.status is :missing { <p class="alert warning">"This page needs WebGPU."</p> }
      if game.report is some(report) {
        <Toolbar/>
        if report.job is some(job) {
          <JobBoard job={job} report={report}/>
        } else {
          <Scoreboard score={report.score} best={record.best.seconds}/>
        }
        <Supplies furniture={report.furniture}/>
        <News report={report}/>
        <Books accounts={report.accounts}/>
        <PaceButtons/>
        <Advice/>
      }
    </aside>
    if game.is_list_up { <JobList/> }
    <tooltips.Tooltips/>
  </main>
}
