// The game in play. It passes on the player's gestures, steps the kitchen and draws it.
import browser
import gpu
import graphics
import ../picture/grain { Grain }
import ../picture/scene
import ../world/clock { ticks_per_second }
import ../world/furniture { Choice }
import ../world/hand { Gesture }
import ../world/jobs { Job }
import ../world/kitchen { Kitchen }
import ./frames { Frames, Input }
import ./progress { Pace, Progress }
import ./record
import ./report { Report }
import ./stars

const report_ms = 250.0
const hurried_speed = 3.0

// A skip draws just one frame for this many of the game's seconds, or a slow GPU would hold it up.
const seconds_skipped_per_frame = 20

// Each GPU that's found has its own number, since a texture is no use on any but its own.
pub type Graphics = starting | ready(Int) | missing

// The buttons go by this, since the report is still the last game's for a frame or two.
pub var progress = Progress.opening(none)

pub var status = Graphics.starting
pub var report: Report? = none
pub var shows_dirt = false
pub var is_list_up = false

// What a press on the bare floor brings out.
pub var chosen = Choice.chair

var screen: HTMLCanvasElement? = none
var inputs: List<Input> = []
pub var games_begun = 0

pub fn show_on(canvas: HTMLCanvasElement) { @screen = canvas }

pub fn make(gesture: Gesture, moved_at: F64? = none) {
  if @progress is :skipping(_) and gesture is :press(_) | :toggle(_) { return }
  if @status is :ready(_) { @inputs.push(Input { gesture, moved_at }) }
}

pub fn choose(choice: Choice) { @chosen = choice }

pub fn toggle_pace(pace: Pace) { @progress = @progress.after_toggle(pace) }

pub fn skip_to_inspection() {
  if not @progress.can_skip() or @is_list_up { return }
  make(:set_down)
  @progress = @progress.after_skip()
}

pub fn toggle_dirt() { @shows_dirt = not @shows_dirt }

pub fn show_list(is_up: Bool) { @is_list_up = is_up }

pub fn open(job: Job?) {
  (@progress, @games_begun, @is_list_up) = (Progress.opening(job), @games_begun + 1, false)
  if job is some(opened) { @chosen = opened.first_choice }

  // What the hand did in the last game mustn't move anything in this one.
  @inputs.clear()
}

pub fn start_over() { open(@progress.job()) }

// A browser may take its GPU away, as after a long sleep, and then have none for a while.
task find_gpu {
  var found = 0
  loop {
    if await gpu.start() {
      found += 1
      @status = :ready(found)
      await gpu.lost()

      // The hand has to let go now, since it won't hear a release until the GPU is back.
      make(:leave)
      @status = :starting
    } else {
      @status = :missing
    }

    await sleep(2s)
  }
}

task play {
  run while @screen is some(canvas)
  restart on @games_begun

  this_job = @progress.job()
  var kitchen = this_job?.set_up() else Kitchen(Random.below(1_000_000))
  loop {
    await until @status is :ready(_)
    await play_while_gpu_lasts(edit kitchen, this_job, canvas)
  }
}

fn play_while_gpu_lasts(edit kitchen: Kitchen, this_job: Job?, canvas: HTMLCanvasElement) {
  this_gpu = @status
  var grain = Grain(), report_due = 0.0
  var frames = Frames(await Window.next_frame())
  loop {
    now = await Window.next_frame()
    if @status != this_gpu { return }

    take_due_ticks(edit kitchen, edit grain, edit frames, now)
    if kitchen.verdict is not none { @progress = @progress.after_verdict() }
    save_score(kitchen, this_job)
    refresh_panel(kitchen, this_job, now, edit report_due)
    graphics.resize_to_display(canvas)
    scene.draw(canvas, kitchen, edit grain, @shows_dirt)
    if @progress is :skipping(_) { await skip_ahead(edit kitchen, edit grain) }
  }
}

fn take_due_ticks(edit kitchen: Kitchen, edit grain: Grain, edit frames: Frames, now: F64) {
  made = replace(edit @inputs, [])
  pace = if @is_list_up { none } else { @progress.pace() }
  match pace {
    // Behind the list, or during a skip, the gestures are made but the frame brings no ticks.
    none => _ = frames.next(now, 0.0, made, edit kitchen)

    // The kitchen stands still, but the hand carries things in the ordinary time.
    some(:paused) => {
      for _ in 0..frames.next(now, 1.0, made, edit kitchen) { kitchen.carry() }
    }
    some(:steady | :hurried) => {
      speed = if pace is some(:hurried) { hurried_speed } else { 1.0 }
      for _ in 0..frames.next(now, speed, made, edit kitchen) { tick(edit kitchen, edit grain) }
    }
  }
}

fn tick(edit kitchen: Kitchen, edit grain: Grain) {
  kitchen.step()
  grain.record(kitchen.mop)
}

fn save_score(kitchen: Kitchen, job: Job?) {
  match job {
    some(played) => stars.count(played, kitchen.verdict?.stars else 0)
    none => record.count(kitchen.score.best_run)
  }
}

// The panel has to hear of a new second at once, or the best time would get ahead of the run, and
// the cook ahead of her verdict.
fn refresh_panel(kitchen: Kitchen, job: Job?, now: F64, edit due_at: F64) {
  if now >= due_at or @report?.seconds != kitchen.seconds() {
    (@report, due_at) = (Report(kitchen, job: job), now + report_ms)
  }
}

// This takes every tick that waiting would, and so comes to the same verdict. It stops once in each
// of the game's seconds, so that the page can hear the player.
fn skip_ahead(edit kitchen: Kitchen, edit grain: Grain) {
  for _ in 0..seconds_skipped_per_frame {
    await sleep(0ms)
    for _ in 0..ticks_per_second {
      if @is_list_up or kitchen.verdict is not none { return }
      tick(edit kitchen, edit grain)
    }
  }
}
