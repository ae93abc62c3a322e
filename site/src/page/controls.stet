// The buttons, and their keys.
import icons { Icon }
import widgets/shortcuts { Command }
import ../world/furniture { Choice, Furniture }
import ./game

type Order = choose(Choice) | pause | hurry | skip | show_dirt | list_jobs

const commands: List<Command<Order>> = [
  Command { id: :choose(:bucket), label: "Place buckets", keys: "b" },
  Command { id: :choose(:chair), label: "Place chairs", keys: "c" },
  Command { id: :pause, label: "Pause", keys: "p" },
  Command { id: :hurry, label: "Hurry", keys: "h" },
  Command { id: :skip, label: "Skip", keys: "s" },
  Command { id: :show_dirt, label: "Show dirt", keys: "d" },
  Command { id: :list_jobs, label: "Jobs", keys: "j" },
]

var listener = shortcuts.Listener()

pub fn press_key(event: KeyEvent) {
  if event.repeat { return }
  order = @listener.press(event, commands) else return
  match order {
    :choose(choice) => game.choose(choice)
    :pause => game.toggle_pace(:paused)
    :hurry => game.toggle_pace(:hurried)
    :skip => game.skip_to_inspection()
    :show_dirt => game.toggle_dirt()
    :list_jobs => game.show_list(true)
  }
}

pub view Toolbar() {
  <div class="row">
    <button
      class="small"
      aria-haspopup="dialog"
      data-tip="Choose a job, or free play"
      data-tip-keys="J"
      on.click={game.show_list(true)}
    >
      <Icon name={icons.clipboard_list}/>"Jobs"
    </button>
    <label class="end" data-tip="Frame the tiles that count as dirty" data-tip-keys="D">
      <input
        type="checkbox"
        role="switch"
        checked={game.shows_dirt}
        on.change={game.toggle_dirt()}
      />
      "Show dirt"
    </label>
  </div>
}

pub view Supplies(furniture: Furniture) {
  <section class="supplies">
    <p>"Tap the floor to set down a"</p>
    <div class="segmented" role="group" aria-label="What to set down">
      for choice in Choice.all {
        <button
          aria-pressed={game.chosen == choice}
          data-tip="Place {choice.name}s"
          data-tip-keys={choice.label.first_bytes(1)}
          on.click={game.choose(choice)}
        >
          <Icon name={if choice is :chair { icons.armchair } else { icons.paint_bucket }}/>
          "{choice.label} ({furniture.spare(choice)} left)"
        </button>
      }
    </div>
    <p>"Drag either to move it. Tap a chair to put it away."</p>
  </section>
}

pub view PaceButtons() {
  <footer class="row">
    <button
      class="small"
      aria-pressed={game.progress.pace() is some(:paused)}
      data-tip="Stop the clock"
      data-tip-keys="P"
      on.click={game.toggle_pace(:paused)}
    >
      <Icon name={icons.pause}/>"Pause"
    </button>
    <button
      class="small"
      aria-pressed={game.progress.pace() is some(:hurried)}
      data-tip="Three times as fast"
      data-tip-keys="H"
      on.click={game.toggle_pace(:hurried)}
    >
      <Icon name={icons.fast_forward}/>"Hurry"
    </button>
    if game.progress.can_skip() {
      <button
        class="small"
        aria-pressed={game.progress is :skipping(_)}
        data-tip="Skip to the inspection"
        data-tip-keys="S"
        on.click={game.skip_to_inspection()}
      >
        <Icon name={icons.skip_forward}/>"Skip"
      </button>
    }
    <button class="small ghost end" on.click={game.start_over()}>"Start over"</button>
  </footer>
}
