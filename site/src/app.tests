import shading { Vec2, vec2 }
import test_tabs { BrowserTab, TestColor, css, open_blank_tab, open_tab, wait }
import ./rules/patches
import ./world/kitchen { Kitchen }

with test_tabs

// At this size the room just fills the canvas beside the panel, with two pixels to a cell.
fn open_kitchen() -> BrowserTab {
  tab = open_blank_tab()
  tab.add_gpu()
  tab.resize(820 + 340, 624)
  tab.set_frame_rate(10)
  tab.visit("/")
  wait(300ms)
  tab
}

fn on_canvas(point: Vec2) -> (F64, F64) { (F64(point.x + 10) * 2.0, F64(point.y + 92) * 2.0) }

fn color_at(tab: BrowserTab, x: F32, y: F32) -> TestColor {
  (left, top) = on_canvas(vec2(x, y))
  tab.color_at(css("canvas"), left, top)
}

fn point_at(tab: BrowserTab, point: Vec2) {
  (left, top) = on_canvas(point)
  tab.point_at(css("canvas"), left, top)
}

fn drag(tab: BrowserTab, from: Vec2, to: Vec2) {
  point_at(tab, from)
  tab.pointer_down()
  point_at(tab, to)
  tab.pointer_up()
}

fn is_bare_tile(color: TestColor) -> Bool { color.r > 170 and color.g > 170 and color.b > 160 }
fn is_jam(color: TestColor) -> Bool { color.r > color.g + 70 and color.b > color.g }
fn is_soot(color: TestColor) -> Bool { color.r < 80 and color.g < 80 and color.b < 80 }
fn is_ginger(color: TestColor) -> Bool { color.r > color.g + 60 and color.g > color.b + 40 }
fn is_violet(color: TestColor) -> Bool { color.b > color.r + 40 and color.r > color.g + 30 }
fn is_blue(color: TestColor) -> Bool { color.b > color.r + 80 and color.b > color.g }
fn is_wood(color: TestColor) -> Bool { color.r > color.g + 25 and color.g > color.b + 25 }
fn is_cushion(color: TestColor) -> Bool { color.g > color.r + 40 and color.g > color.b }
fn is_pale_blue(color: TestColor) -> Bool { color.b > color.r + 25 and color.g > 190 }
fn is_yellow(color: TestColor) -> Bool { color.r > color.g > color.b + 80 }

// Every game opens the same way, so this kitchen is just like the page's.
fn twin_after(ticks: Int) -> Kitchen {
  var kitchen = Kitchen(0)
  for _ in 0..ticks { kitchen.step() }
  kitchen
}

// Lets time pass without the cost of drawing it.
fn skip(tab: BrowserTab, time: Duration) {
  tab.set_gpu_drawing(false)
  wait(time - 200ms)
  tab.set_gpu_drawing(true)
  wait(200ms)
}

test "dirt shows in its own color, where and when it's spilled" {
  set_time_limit(10m)
  tab = open_kitchen()
  expect is_blue(color_at(tab, 312, 140))
  expect is_yellow(color_at(tab, 250, 105))
  expect is_bare_tile(color_at(tab, 110, 86))

  skip(tab, 6s)
  expect is_jam(color_at(tab, 110, 86))
}

test "the mop, its bucket and the chairs are where they begin" {
  set_time_limit(10m)
  tab = open_kitchen()
  expect any k in 0..10 { is_wood(color_at(tab, 180 + F32(k), 100)) }
  expect is_pale_blue(color_at(tab, 190, 35))
  expect is_cushion(color_at(tab, 49, 159)) and is_cushion(color_at(tab, 364, 39))
}

test "the far wall has the stove, the window, a jar of each kind and the cat" {
  set_time_limit(10m)
  tab = open_kitchen()
  expect is_yellow(color_at(tab, 44, -12))
  expect is_pale_blue(color_at(tab, 162, -82))
  expect is_soot(color_at(tab, 82, -49)) and is_jam(color_at(tab, 146, -49))
  expect is_yellow(color_at(tab, 262, -49)) and is_blue(color_at(tab, 326, -49))
  expect is_ginger(color_at(tab, 198, -52)) and not is_ginger(color_at(tab, 168, -52))

  // She walks over to the jam, and knocks it off.
  skip(tab, 5s)
  expect is_ginger(color_at(tab, 168, -52)) and not is_ginger(color_at(tab, 198, -52))
  expect not is_jam(color_at(tab, 146, -49))
}

// The colors of a square of pixels, one from each cell.
fn colors_around(tab: BrowserTab, center: Vec2, side: Size) -> List<TestColor> {
  corner = center - F32(side) / 2
  List.filled_by(
    side * side,
    k => color_at(tab, corner.x + F32(k % side), corner.y + F32(k / side)),
  )
}

test "the patch that the mop has picked is marked" {
  set_time_limit(10m)
  tab = open_kitchen()
  corner = patches.center(twin_after(110).mop.walker.goal()) + vec2(5.5, -5.5)
  expect not colors_around(tab, corner, 3).any(is_violet)
  skip(tab, 1800ms)
  expect colors_around(tab, corner, 3).any(is_violet)
}

// How many times the color jumps between one pixel and the next, down a line 20 cells long.
fn edges_below(tab: BrowserTab, top: Vec2) -> Int {
  blues = List.filled_by(40, k => color_at(tab, top.x, top.y + F32(k) / 2).b)
  List.filled_by(39, k => (blues[k] - blues[k + 1]).abs()).count(jump => jump > 15)
}

test "the mop streaks yellow paint to its bucket, hops in with yellow strands, and stains the water" {
  set_time_limit(10m)
  var twin = Kitchen(0)
  while twin.mop.dunk < 1 { twin.step() }

  // Strokes are combed into the floor only while the GPU is drawing.
  tab = open_kitchen()
  skip(tab, Duration.from_ms(twin.ticks * 1000 / 60) - 1300ms)
  wait(1300ms)
  expect edges_below(tab, vec2(222, 92)) > 8
  expect colors_around(tab, vec2(201, 34), 3).any(is_yellow)
    and colors_around(tab, vec2(186, 39), 4).any(is_pale_blue)

  skip(tab, 1500ms)
  expect is_yellow(color_at(tab, 186, 36))
}

test "a mop that's fenced in leaves the paint alone, and at night the paint shines" {
  set_time_limit(10m)
  tab = open_kitchen()
  tab.set_gpu_drawing(false)
  for k in 0..6 {
    post = vec2(185, 135) + shading.direction(F32(k) * 1.047) * 38
    drag(tab, vec2(100, 30), post)
  }

  tab.press("h")
  skip(tab, 50s)
  expect tab.is_visible("The mop can't reach a bucket!")
  expect color_at(tab, 375, 15).r < 100
  expect color_at(tab, 312, 140).b > 200 or color_at(tab, 250, 105).r > 230
}

test "a tap sets a chair down or puts it away, and a drag carries the bucket" {
  set_time_limit(10m)
  tab = open_kitchen()
  tab.set_gpu_drawing(false)
  drag(tab, vec2(120, 180), vec2(120, 180))
  drag(tab, vec2(45, 160), vec2(45, 160))
  drag(tab, vec2(195, 40), vec2(285, 40))
  skip(tab, 200ms)
  expect is_cushion(color_at(tab, 124, 169)) and is_bare_tile(color_at(tab, 49, 159))
  expect is_pale_blue(color_at(tab, 280, 35)) and is_bare_tile(color_at(tab, 190, 52))
}

test "the arrow keys and Enter set a chair down" {
  set_time_limit(10m)
  tab = open_kitchen()
  tab.set_gpu_drawing(false)
  tab.focus(css("canvas"))
  for _ in 0..6 { tab.press("left") }
  for key in ["enter", "down", "down", "enter"] { tab.press(key) }
  skip(tab, 200ms)
  expect is_cushion(color_at(tab, 139, 114))
}

test "the kitchen is as it was when a lost GPU comes back" {
  set_time_limit(10m)
  tab = open_kitchen()
  drag(tab, vec2(120, 180), vec2(120, 180))
  wait(100ms)
  tab.lose_gpu(missing_for: 1s)
  skip(tab, 2500ms)
  expect is_cushion(color_at(tab, 124, 169)) and is_blue(color_at(tab, 312, 140))
}

// A row of the books: the floor, the mop, the buckets and all that was spilled.
fn spoonfuls(tab: BrowserTab, row: Int) -> List<Int> {
  tab.texts(css("tbody tr"))[row].split(' ').list().filter_map(word => word.to_int())
}

test "the panel follows the paint from the floor to the bucket" {
  set_time_limit(10m)
  tab = open_kitchen()
  expect tab.texts(css("thead th")) == ["Spoonfuls", "Floor", "Mop", "Buckets", "Spilled"]
  expect tab.texts(css(".dirt")) == ["Jam", "Soot", "Blue paint", "Yellow paint"]
  expect tab.texts(css(".news li")) == ["The mop is scrubbing.", "The cat is after the jam!"]
  spilled = spoonfuls(tab, 3)[3]
  expect spilled > 50 and spoonfuls(tab, 3) == [spilled, 0, 0, spilled]
  expect spoonfuls(tab, 0) == [0, 0, 0, 0]

  skip(tab, 10_400ms)
  expect tab.is_visible("The cat is asleep.") and spoonfuls(tab, 0)[3] > 50
  yellow = spoonfuls(tab, 3)
  expect yellow[2] > 0 and yellow[..3].sum() == yellow[3] == spilled
  clean = twin_after(600).score.clean_tiles()
  expect tab.texts(css(".score :is(h2, p)"))
    == ["Presentable", "{clean} of 91 tiles clean", "60 or more for 0:10", "Best 0:10"]
}

test "a second bucket comes out of the supply, and goes back when the game starts over" {
  set_time_limit(10m)
  tab = open_kitchen()
  tab.set_gpu_drawing(false)
  tab.click("Bucket (2 left)")
  drag(tab, vec2(120, 180), vec2(120, 180))
  skip(tab, 400ms)
  expect is_pale_blue(color_at(tab, 115, 165))
  expect tab.texts(css(".supplies button")) == ["Chair (6 left)", "Bucket (1 left)"]

  tab.set_gpu_drawing(false)
  tab.click("Start over")
  skip(tab, 400ms)
  expect is_bare_tile(color_at(tab, 115, 165)) and tab.is_visible("Bucket (2 left)")
}

test "P stops the clock, and Hurry triples it" {
  set_time_limit(10m)
  tab = open_kitchen()
  tab.set_gpu_drawing(false)
  tab.press("p")
  wait(2s)
  expect tab.is_visible("Best 0:00")

  tab.click("Hurry")
  wait(1100ms)
  tab.click("Pause")
  wait(400ms)
  expect tab.is_visible("Best 0:03")
}

test "the page fits a phone" {
  set_time_limit(10m)
  tab = open_kitchen()
  tab.resize(360, 740)
  expect not tab.overflows_horizontally(css("html, aside, .books"))
  expect tab.bounding_box(css("canvas")).width == 360.0
}

test "a browser with no GPU is told so" {
  expect open_tab("/").is_visible("This page needs WebGPU.")
}
