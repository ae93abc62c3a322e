// The score, the news and the books, which are shown beside the kitchen.
import icons { Icon }
import extra/data_table { column }
import ../rules/accounts { Account }
import ../rules/tiles
import ../world/score { Heading, Score }
import ./report { Report, as_minutes }

pub view Scoreboard(score: Score, best: Size) {
  <section class="score" aria-label="Score">
    <h2>{score.heading().label}</h2>
    <p>"{score.clean_tiles()} of {tiles.count} tiles clean"</p>
    <Gauge clean_tiles={score.clean_tiles()} goals={[Heading.presentable.least_clean]}/>
    <p>"{Heading.presentable.least_clean} or more for {as_minutes(score.run)}"</p>
    <p>"Best {as_minutes(best)}"</p>
  </section>
}

// It has a mark for each goal, and changes color when it's short of the first.
pub view Gauge(clean_tiles: Int, goals: [Int]) {
  <div class="gauge" class.is-short={clean_tiles < goals[0]}>
    <div class="filled" style.width="{clean_tiles * 100 / tiles.count}%"></div>
    for goal in goals {
      <div class="goal" style.left="{goal * 100 / tiles.count}%"></div>
    }
  </div>
}

pub view News(report: Report) {
  <ul class="news">
    <li><Icon name={icons.sparkles}/>{report.mop_news}</li>
    <li><Icon name={icons.cat}/>{report.cat_news}</li>
  </ul>
}

pub view Books(accounts: List<Account>) {
  live columns = [
    column("kind", "Spoonfuls", sortable: false),
    column("floor", "Floor", sortable: false),
    column("mop", "Mop", sortable: false),
    column("buckets", "Buckets", sortable: false),
    column("spilled", "Spilled", sortable: false),
  ]
  live table = data_table.table(accounts, account => account.kind.name, @columns)

  <data_table.Table table={@table} label="Where the dirt is" cards={false} class="books">
    view cell(account, field) {
      if field == "kind" {
        <span class="dirt dirt-{account.kind.name}">{account.kind.label}</span>
      } else {
        "{@table.cell_text(account, field)}"
      }
    }
  </data_table.Table>
}

pub view Advice() {
  <details open>
    <summary>"The cook's advice"</summary>
    <ul>
      <li>
        "The mop rinses after every second patch, in the nearest bucket. A short walk leaves a short smear."
      </li>
      <li>"It comes out as dirty as the water. Set a murky bucket aside, and it'll settle."</li>
      <li>"Carry buckets gently, or they slop."</li>
      <li>"Chairs can fence off one spill while the mop finishes another."</li>
      <li>"The colored ring is where the cat is aiming."</li>
    </ul>
  </details>
}
