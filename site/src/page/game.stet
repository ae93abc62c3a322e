// The game in play. It passes on the player's gestures, steps the kitchen and draws it.
import browser
import gpu
import graphics
import ../picture/grain { Grain }
import ../picture/scene
import ../world/clock { ticks_per_second }
import ../world/furniture { Choice }
import ../world/hand { Gesture }
import ../world/jobs { Job }
import ../world/kitchen { Kitchen }
import ./frames { Frames, Input }
import ./record
import ./report { Report }
import ./stars

const report_ms = 250.0

// A skip draws just one frame for this many of the game's seconds, or a slow GPU would hold it up.
const seconds_skipped_per_frame = 20

// Each GPU that's found has its own number, since a texture is no use on any but its own.
pub type Graphics = starting | ready(Int) | missing

// During a pause, a tick moves nothing but the hand. A skip's ticks come from `skip_ahead`, and
// not from the clock.
pub table Pace | speed: F64 {
  paused       | 1.0
  steady       | 1.0
  hurried      | 3.0
  skipping     | 0.0
}

pub var pace = Pace.steady
pub var status = Graphics.starting
pub var report: Report? = none
pub var shows_dirt = false
pub var is_list_up = false

// What a press on the bare floor brings out.
pub var chosen = Choice.chair

// This is true from when a job opens until its clock is first started.
pub var is_briefing = false

// This is true from when a job opens until the cook has come. The report can't say so, since it's
// still the last game's for a frame or two.
pub var can_skip = false

var screen: HTMLCanvasElement? = none
var inputs: List<Input> = []
pub var games_begun = 0

// It's none in free play.
var job: Job? = none

pub fn show_on(canvas: HTMLCanvasElement) { @screen = canvas }

pub fn make(gesture: Gesture, moved_at: F64? = none) {
  if @pace is :skipping and gesture is :press(_) | :toggle(_) { return }
  if @status is :ready(_) { @inputs.push(Input { gesture, moved_at }) }
}

pub fn choose(choice: Choice) { @chosen = choice }

pub fn toggle_pace(pace: Pace) {
  if @pace is :skipping { return }
  @pace = if @pace == pace { :steady } else { pace }
  @is_briefing = false
}

pub fn skip_to_inspection() {
  if not @can_skip or @is_list_up { return }
  make(:set_down)
  (@pace, @is_briefing) = (:skipping, false)
}

pub fn toggle_dirt() { @shows_dirt = not @shows_dirt }

pub fn show_list(is_up: Bool) { @is_list_up = is_up }

pub fn open(job: Job?) {
  (@job, @games_begun) = (job, @games_begun + 1)
  (@is_list_up, @is_briefing, @can_skip) = (false, job is not none, job is not none)
  @pace = if @is_briefing { :paused } else { :steady }
  if job is some(opened) { @chosen = opened.first_choice }

  // What the hand did in the last game mustn't move anything in this one.
  @inputs.clear()
}

pub fn start_over() { open(@job) }

// A browser may take its GPU away, as after a long sleep, and then have none for a while.
task find_gpu {
  var found = 0
  loop {
    if await gpu.start() {
      found += 1
      @status = :ready(found)
      await gpu.lost()

      // The hand has to let go now, since it won't hear a release until the GPU is back.
      make(:leave)
      @status = :starting
    } else {
      @status = :missing
    }

    await sleep(2s)
  }
}

task play {
  run while @screen is some(canvas)
  restart on @games_begun

  this_job = @job
  var kitchen = this_job?.set_up() else Kitchen(Random.below(1_000_000))
  loop {
    await until @status is :ready(_)
    await play_while_gpu_lasts(edit kitchen, this_job, canvas)
  }
}

fn play_while_gpu_lasts(edit kitchen: Kitchen, this_job: Job?, canvas: HTMLCanvasElement) {
  this_gpu = @status
  var grain = Grain(), report_due = 0.0
  var frames = Frames(await Window.next_frame())
  loop {
    now = await Window.next_frame()
    if @status != this_gpu { return }

    speed = if @is_list_up { 0.0 } else { @pace.speed }
    for _ in 0..frames.next(now, speed, replace(edit @inputs, []), edit kitchen) {
      if @pace is :paused {
        kitchen.carry()
      } else {
        kitchen.step()
        grain.record(kitchen.mop)
      }
    }

    if kitchen.inspection is not none {
      @can_skip = false
      if @pace is :skipping { @pace = :steady }
    }

    match this_job {
      some(played) => stars.count(played, kitchen.inspection?.stars else 0)
      none => record.count(kitchen.score.best_run)
    }

    // The panel has to hear of a new second at once, or the best time would get ahead of the run,
    // and the cook ahead of her verdict.
    if now >= report_due or @report?.seconds != kitchen.seconds() {
      (@report, report_due) = (Report(kitchen, job: this_job), now + report_ms)
    }

    graphics.resize_to_display(canvas)
    scene.draw(canvas, kitchen, edit grain, @shows_dirt)
    if @pace is :skipping { await skip_ahead(edit kitchen, edit grain) }
  }
}

// This takes every tick that waiting would, and so comes to the same verdict. It stops once in each
// of the game's seconds, so that the page can hear the player.
fn skip_ahead(edit kitchen: Kitchen, edit grain: Grain) {
  for _ in 0..seconds_skipped_per_frame {
    await sleep(0ms)
    for _ in 0..ticks_per_second {
      if @is_list_up or kitchen.inspection is not none { return }
      kitchen.step()
      grain.record(kitchen.mop)
    }
  }
}
