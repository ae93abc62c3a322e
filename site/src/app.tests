import shading { vec2 }
import test_tabs { BrowserTab, TestColor, css, open_tab, wait }
import ./helpers/looking {
  average, color_at, colors_around, draw_after, edges_below, is_bare_tile, is_blue, is_cushion,
  is_ginger, is_jam, is_orange, is_pale_blue, is_soot, is_violet, is_wood, is_yellow, twin_after,
}
import ./helpers/opening { choose_job, open_drawn }
import ./helpers/pressing { drag, point_at, press_at, tap_at }
import ./helpers/reading { spoonfuls }
import ./rules/patches
import ./world/handling { bare_floor, ring_around_mop }
import ./world/kitchen { Kitchen }

with test_tabs

test "dirt shows in its own color, where and when it's spilled" {
  set_time_limit(10m)
  tab = open_drawn()
  expect is_blue(color_at(tab, 312, 140))
  expect is_yellow(color_at(tab, 250, 105))
  expect is_bare_tile(color_at(tab, 110, 86))
  expect not is_blue(color_at(tab, 300.2, 183))

  // A ring of dashes shows where the jam will land.
  expect any k in 0..8 { is_jam(color_at(tab, 106 + F32(k), 71)) }

  draw_after(tab, 6s)
  expect is_jam(color_at(tab, 110, 86))

  // The blue paint has run out along the grout, between clean tiles.
  expect is_blue(color_at(tab, 300.2, 183)) and is_bare_tile(color_at(tab, 305, 184))
}

test "the soot shows on the floor, wherever the cat has thrown it" {
  set_time_limit(40m)
  tab = open_drawn()
  in_range = List.filled_by(13 * 12, k => vec2(F32(k % 13), F32(k / 13)) * 12 + 35)
  before = in_range.count(point => is_soot(color_at(tab, point.x, point.y)))

  tab.set_gpu_drawing(false)
  tab.press("h")
  draw_after(tab, 12s)
  expect in_range.count(point => is_soot(color_at(tab, point.x, point.y))) > before
}

test "the mop, its strands, its bucket and the chairs are where they begin" {
  set_time_limit(10m)
  tab = open_drawn()
  expect any k in 0..10 { is_wood(color_at(tab, 180 + F32(k), 100)) }
  expect edges_below(tab, vec2(192, 125)) > 8
  expect is_pale_blue(color_at(tab, 190, 35))
  expect is_cushion(color_at(tab, 49, 159)) and is_cushion(color_at(tab, 364, 39))

  // The floor is in shadow between a chair's legs.
  expect color_at(tab, 45, 177).g < color_at(tab, 105, 177).g - 25
}

test "the far wall has the stove, the window, a jar of each kind and the cat" {
  set_time_limit(10m)
  tab = open_drawn()
  expect is_yellow(color_at(tab, 44, -12))
  expect is_pale_blue(color_at(tab, 162, -82))
  expect is_soot(color_at(tab, 82, -49)) and is_jam(color_at(tab, 146, -49))
  expect is_yellow(color_at(tab, 262, -49)) and is_blue(color_at(tab, 326, -49))
  expect is_ginger(color_at(tab, 198, -52)) and not is_ginger(color_at(tab, 168, -52))

  // She walks over to the jam, and knocks it off.
  draw_after(tab, 5s)
  expect is_ginger(color_at(tab, 168, -52)) and not is_ginger(color_at(tab, 198, -52))
  expect not is_jam(color_at(tab, 146, -49))
}

test "the patch that the mop has picked is marked" {
  set_time_limit(10m)
  tab = open_drawn()
  corner = patches.center(twin_after(110).mop.walker.goal()) + vec2(5.5, -5.5)
  expect not colors_around(tab, corner, 3).any(is_violet)
  draw_after(tab, 1800ms)
  expect colors_around(tab, corner, 3).any(is_violet)
}

test "the mop streaks yellow paint to its bucket, hops in with yellow strands, and stains the water" {
  set_time_limit(10m)
  var twin = Kitchen(0)
  while twin.mop.dunk < 1 { twin.step() }

  // Strokes are combed into the floor only while the GPU is drawing.
  tab = open_drawn()
  draw_after(tab, Duration.from_ms(twin.ticks * 1000 / 60) - 1300ms)
  wait(1300ms)
  expect edges_below(tab, vec2(222, 92)) > 8
  expect colors_around(tab, vec2(201, 34), 3).any(is_yellow)
    and colors_around(tab, vec2(186, 39), 4).any(is_pale_blue)

  draw_after(tab, 1500ms)
  expect is_yellow(color_at(tab, 186, 36))
}

test "the mop comes out of its second rinse as murky as the water" {
  set_time_limit(10m)
  tab = open_drawn()
  clear = average(colors_around(tab, vec2(189, 35), 3))

  // The strands hide this part of the water until the mop has hopped out.
  draw_after(tab, 17s)
  expect tab.is_visible("The mop is rinsing.")
  strands = average(colors_around(tab, vec2(189, 35), 3))
  draw_after(tab, 900ms)
  water = average(colors_around(tab, vec2(189, 35), 3))

  expect water.g < clear.g - 40 and water.b < clear.b - 80
  expect strands.r <= water.r and strands.g <= water.g and strands.b <= water.b
  expect (strands.g - strands.r - (water.g - water.r)).abs() < 8
  expect (strands.g - strands.b - (water.g - water.b)).abs() < 8
}

test "a mop that's fenced in leaves the paint alone, and at night the paint shines" {
  set_time_limit(40m)
  tab = open_drawn()
  tab.set_gpu_drawing(false)
  for post in ring_around_mop { drag(tab, bare_floor, post) }
  tab.press("h")
  draw_after(tab, 50s)
  expect tab.is_visible("The mop can't reach a bucket!")
  expect color_at(tab, 375, 15).r < 100
  expect color_at(tab, 312, 140).b > 200 or color_at(tab, 250, 105).r > 230

  // The frames on its tiles are as bright as they are by day.
  tab.click("Show dirt")
  wait(200ms)
  expect is_orange(color_at(tab, 315, 123.5))
}

test "a tap sets a chair down or puts it away, and a drag carries the bucket" {
  set_time_limit(10m)
  tab = open_drawn()
  tab.set_gpu_drawing(false)
  tap_at(tab, vec2(120, 180))
  tap_at(tab, vec2(45, 160))
  drag(tab, vec2(195, 40), vec2(285, 40))
  draw_after(tab, 200ms)
  expect is_cushion(color_at(tab, 124, 169)) and is_bare_tile(color_at(tab, 49, 159))
  expect is_pale_blue(color_at(tab, 280, 35)) and is_bare_tile(color_at(tab, 190, 52))
}

test "the arrow keys and Enter set a chair down" {
  set_time_limit(10m)
  tab = open_drawn()
  tab.set_gpu_drawing(false)
  tab.focus(css("canvas"))
  for _ in 0..6 { tab.press("left") }
  for key in ["enter", "down", "down", "enter"] { tab.press(key) }
  draw_after(tab, 200ms)
  expect is_cushion(color_at(tab, 139, 114))
}

test "Enter picks up a chair after it has found no bucket left to set down" {
  set_time_limit(10m)
  tab = open_drawn()
  tab.set_gpu_drawing(false)
  tab.press("b")
  for place in [vec2(300, 20), vec2(85, 160)] { tap_at(tab, place) }
  for key in ["down", "down", "down", "enter"] { tab.press(key) }
  for key in ["left", "left", "left", "left", "up", "up"] { tab.press(key) }
  for key in ["enter", "up", "up", "up", "enter"] { tab.press(key) }
  draw_after(tab, 200ms)
  expect is_cushion(color_at(tab, 49, 129))
}

type Mishap = on_the_wall | none_left | started_over | pointer_let_go

test "however the hand came to be empty, one Enter picks a chair up and the next puts it away" {
  set_time_limit(20m)
  mishap = each(Mishap.all)
  tab = open_drawn()
  tab.set_gpu_drawing(false)
  tab.press("b")
  if mishap is :none_left {
    for place in [vec2(300, 20), vec2(100, 20)] { tap_at(tab, place) }
  }

  point_at(tab, if mishap is :on_the_wall { vec2(120, -50) } else { vec2(120, 180) })
  if mishap is :pointer_let_go { tab.pointer_down() }
  tab.press_in(css("canvas"), "enter")
  if mishap is :pointer_let_go { tab.pointer_up() }
  wait(200ms)
  if mishap is :started_over { tab.press_in("Start over", "enter") }

  point_at(tab, vec2(45, 160))
  for left in [6, 7] {
    tab.press_in(css("canvas"), "enter")
    wait(400ms)
    expect tab.is_visible("Chair ({left} left)")
  }
}

test "holding Enter down on a chair doesn't put it away" {
  set_time_limit(10m)
  tab = open_drawn()
  tab.set_gpu_drawing(false)
  tab.focus(css("canvas"))
  point_at(tab, vec2(45, 160))
  tab.key_down("enter")
  tab.key_repeat("enter")
  wait(400ms)
  expect tab.is_visible("Chair (6 left)")
}

test "each key that works a control acts once, however long it's held" {
  set_time_limit(10m)
  tab = open_drawn()
  tab.set_gpu_drawing(false)
  tab.focus(css("canvas"))
  point_at(tab, vec2(120, 180))
  presses: List<(Text, Text)> = [
    ("p", "Chair (6 left), Pause"),
    ("h", "Chair (6 left), Hurry"),
    ("h", "Chair (6 left)"),
    ("b", "Bucket (2 left)"),
    ("c", "Chair (6 left)"),
    ("enter", "Chair (5 left)"),
  ]
  for (key, lit) in presses {
    tab.key_down(key)
    for _ in 0..3 {
      tab.key_repeat(key)
      wait(300ms)
      expect tab.texts(css("[aria-pressed=true]")).join(", ") == lit
    }

    tab.key_up(key)
  }
}

test "the kitchen is as it was when a lost GPU comes back" {
  set_time_limit(10m)
  tab = open_drawn()
  tap_at(tab, vec2(120, 180))
  wait(100ms)
  tab.lose_gpu(missing_for: 1s)
  draw_after(tab, 2500ms)
  expect is_cushion(color_at(tab, 124, 169)) and is_blue(color_at(tab, 312, 140))
}

test "a bucket that's let go while the GPU is away doesn't follow the pointer afterward" {
  set_time_limit(10m)
  tab = open_drawn()
  tab.set_gpu_drawing(false)
  press_at(tab, vec2(195, 40))
  tab.lose_gpu(missing_for: 1s)
  wait(200ms)
  tab.pointer_up()
  wait(2500ms)
  point_at(tab, vec2(285, 40))
  draw_after(tab, 300ms)
  expect is_pale_blue(color_at(tab, 190, 35))
}

type Ending = lifted | canceled | by_enter

test "however a hold ends while the GPU is away, the next tap is a fresh one" {
  set_time_limit(20m)
  ending = each(Ending.all)
  tab = open_drawn()
  tab.set_gpu_drawing(false)
  match ending {
    :lifted | :canceled => press_at(tab, vec2(120, 178), by: :finger)
    :by_enter => tab.press_in(css("canvas"), "enter")
  }

  tab.lose_gpu(missing_for: 1s)
  wait(200ms)
  match ending {
    :lifted => tab.finger_up()
    :canceled => tab.cancel_touch()
    :by_enter => tab.press("enter")
  }

  wait(2500ms)
  expect tab.is_visible("Chair (5 left)")
  tap_at(tab, vec2(45, 160))
  wait(400ms)
  expect tab.is_visible("Chair (6 left)")
}

test "the panel follows the paint from the floor to the bucket" {
  set_time_limit(10m)
  tab = open_drawn()
  expect tab.texts(css("thead th")) == ["Spoonfuls", "Floor", "Mop", "Buckets", "Spilled"]
  expect tab.texts(css(".dirt")) == ["Jam", "Soot", "Blue paint", "Yellow paint"]
  expect tab.texts(css(".news li")) == ["The mop is scrubbing.", "The cat is after the jam!"]
  spilled = spoonfuls(tab, 3)[3]
  expect spilled > 50 and spoonfuls(tab, 3) == [spilled, 0, 0, spilled]
  expect spoonfuls(tab, 0) == [0, 0, 0, 0]

  draw_after(tab, 10_400ms)
  expect tab.is_visible("The cat is asleep.") and spoonfuls(tab, 0)[3] > 50
  yellow = spoonfuls(tab, 3)
  expect yellow[2] > 0 and yellow[..3].sum() == yellow[3] == spilled
  clean = twin_after(600).score.clean_tiles()
  expect tab.texts(css(".score :is(h2, p)"))
    == ["Presentable", "{clean} of 91 tiles clean", "60 or more for 0:10", "Best 0:10"]
}

test "a second bucket comes out of the supply, and goes back when the game starts over" {
  set_time_limit(10m)
  tab = open_drawn()
  tab.set_gpu_drawing(false)
  tab.click("Bucket (2 left)")
  tap_at(tab, vec2(120, 180))
  draw_after(tab, 400ms)
  expect is_pale_blue(color_at(tab, 115, 165))
  expect tab.texts(css(".supplies button")) == ["Chair (6 left)", "Bucket (1 left)"]

  tab.set_gpu_drawing(false)
  tab.click("Start over")
  draw_after(tab, 400ms)
  expect is_bare_tile(color_at(tab, 115, 165)) and tab.is_visible("Bucket (2 left)")
}

test "P stops the clock, and Hurry triples it" {
  set_time_limit(10m)
  tab = open_drawn()
  tab.set_gpu_drawing(false)
  tab.press("p")
  wait(2s)
  expect tab.is_visible("Best 0:00")

  tab.click("Hurry")
  wait(1100ms)
  tab.click("Pause")
  wait(400ms)
  expect tab.is_visible("Best 0:03")
}

// Nothing else changes the picture of the floor while the game is paused.
fn slops_while_paused(frame_rate: Int, cells_per_second: Int) -> Bool {
  tab = open_drawn()
  tab.press("p")
  wait(100ms)
  before = List.filled_by(20, k => color_at(tab, 235 + F32(k), 50))

  tab.set_gpu_drawing(false)
  tab.set_frame_rate(frame_rate)
  press_at(tab, vec2(195, 50))
  for frame in 1..=110 * frame_rate / cells_per_second {
    point_at(tab, vec2(195 + F32(frame * cells_per_second) / F32(frame_rate), 50))
    wait(1s / frame_rate)
  }

  tab.pointer_up()
  tab.set_frame_rate(10)
  draw_after(tab, 300ms)
  expect is_pale_blue(color_at(tab, 298, 35))
  List.filled_by(20, k => color_at(tab, 235 + F32(k), 50)) != before
}

test "a bucket that's hurried on a fast screen slops though the game is paused" {
  set_time_limit(10m)
  expect slops_while_paused(144, 720)
}

test "during a pause, a bucket slops just if it's hurried, on any screen" {
  set_time_limit(20m)
  (frame_rate, is_hurried) = (each(240, 20), each(true, false))
  expect slops_while_paused(frame_rate, if is_hurried { 720 } else { 240 }) == is_hurried
}

// Drags a bucket along the near edge of the floor, with one move in each frame.
fn drag_steadily(tab: BrowserTab, from: F32, to: F32, cells_per_second: Int, frame_rate: Int) {
  (stride, length) = (F32(cells_per_second) / F32(frame_rate), (to - from).abs())
  tab.set_gpu_drawing(false)
  tab.set_frame_rate(frame_rate)
  press_at(tab, vec2(from, 190))
  for frame in 1..=(length / stride).ceil().to_int_clamped(1, 1000) {
    point_at(tab, vec2(from, 190).mix(vec2(to, 190), min(F32(frame) * stride / length, 1)))
    wait(1s / frame_rate)
  }

  tab.pointer_up()
  tab.set_frame_rate(10)
  draw_after(tab, 400ms)
  expect is_pale_blue(color_at(tab, to - 5, 175))
}

fn near_edge(tab: BrowserTab) -> List<TestColor> {
  List.filled_by(12, k => color_at(tab, 160 + F32(k) * 4, 190))
}

test "a steady drag slops nothing at 360 or 400 cells a second, and slops at 450, on a slow screen" {
  set_time_limit(30m)
  (frame_rate, tab) = (each(30, 10), open_drawn())
  tab.set_gpu_drawing(false)
  choose_job(tab, :morning)
  tap_at(tab, vec2(90, 190))
  draw_after(tab, 300ms)
  dry = near_edge(tab)
  drag_steadily(tab, 90, 360, 360, frame_rate)
  drag_steadily(tab, 360, 90, 400, frame_rate)
  expect near_edge(tab) == dry
  drag_steadily(tab, 90, 360, 450, frame_rate)
  expect near_edge(tab) != dry
}

test "a flick within one frame leaves puddles on its way, and a tap straight after still works" {
  set_time_limit(10m)
  tab = open_drawn()
  tab.press("p")
  wait(100ms)
  splashes = [vec2(142.5, 50), vec2(108, 50), vec2(86, 50)]
  before = splashes.map(at => color_at(tab, at.x, at.y))

  drag(tab, vec2(195, 50), vec2(45, 50))
  tap_at(tab, vec2(100, 180))
  draw_after(tab, 500ms)
  expect is_pale_blue(color_at(tab, 40, 35)) and is_cushion(color_at(tab, 104, 169))
  for k, at in splashes { expect color_at(tab, at.x, at.y).r < before[k].r - 5 }
}

test "the page fits a phone" {
  set_time_limit(10m)
  tab = open_drawn()
  tab.resize(360, 740)
  expect not tab.overflows_horizontally(css("html, aside, .books"))
  expect tab.bounding_box(css("canvas")).width == 360.0
}

test "a browser with no GPU is told so" {
  expect open_tab("/").is_visible("This page needs WebGPU.")
}
