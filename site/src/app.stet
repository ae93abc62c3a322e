// The page: the kitchen, and a panel beside it.
import ./page/game
import ./page/panel { Books, News, Scoreboard }
import ./page/room { Room }

view Page() {
  <main class="dark">
    <Room/>
    <aside>
      <header>
        <h1>"The Tireless Mop"</h1>
        <p>
          "It won't stop, and it won't listen. You can only move its buckets and put chairs in its way."
        </p>
      </header>
      if game.status is :missing { <p class="alert warning">"This page needs WebGPU."</p> }
      if game.report is some(report) {
        <Scoreboard score={report.score}/>
        <News report={report}/>
        <Books accounts={report.accounts}/>
      }
    </aside>
  </main>
}
