// Reads the picture in a tab from `opening.open_drawn`. Places are in cells.
import shading { Vec2, vec2 }
import test_tabs { BrowserTab, TestColor, css, wait }
import ../world/kitchen { Kitchen }

// These figures are kept apart from the camera's, so that a slip there is seen.
pub fn color_at(tab: BrowserTab, x: F32, y: F32) -> TestColor {
  tab.color_at(css("canvas"), F64(x + 10) * 2.0, F64(y + 92) * 2.0)
}

pub fn is_bare_tile(color: TestColor) -> Bool { color.r > 170 and color.g > 170 and color.b > 160 }
pub fn is_jam(color: TestColor) -> Bool { color.r > color.g + 70 and color.b > color.g }
pub fn is_soot(color: TestColor) -> Bool { color.r < 80 and color.g < 80 and color.b < 80 }
pub fn is_ginger(color: TestColor) -> Bool { color.r > color.g + 60 and color.g > color.b + 40 }
pub fn is_violet(color: TestColor) -> Bool { color.b > color.r + 40 and color.r > color.g + 30 }
pub fn is_blue(color: TestColor) -> Bool { color.b > color.r + 80 and color.b > color.g }
pub fn is_wood(color: TestColor) -> Bool { color.r > color.g + 25 and color.g > color.b + 25 }
pub fn is_cushion(color: TestColor) -> Bool { color.g > color.r + 40 and color.g > color.b }
pub fn is_pale_blue(color: TestColor) -> Bool { color.b > color.r + 25 and color.g > 190 }
pub fn is_yellow(color: TestColor) -> Bool { color.r > color.g > color.b + 80 }
pub fn is_orange(color: TestColor) -> Bool { color.r > 220 and 90 < color.g < 140 and color.b < 50 }

// Every game opens the same way, so this kitchen is just like the page's.
pub fn twin_after(ticks: Int) -> Kitchen {
  var kitchen = Kitchen(0)
  for _ in 0..ticks { kitchen.step() }
  kitchen
}

// Lets time pass, and draws only its last two frames.
pub fn draw_after(tab: BrowserTab, time: Duration) {
  tab.set_gpu_drawing(false)
  wait(time - 200ms)
  tab.set_gpu_drawing(true)
  wait(200ms)
}

// The colors of a square of pixels, one from each cell.
pub fn colors_around(tab: BrowserTab, center: Vec2, side: Size) -> List<TestColor> {
  corner = center - F32(side) / 2
  List.filled_by(
    side * side,
    k => color_at(tab, corner.x + F32(k % side), corner.y + F32(k / side)),
  )
}

pub fn average(colors: [TestColor]) -> TestColor {
  TestColor {
    r: colors.sum(color => color.r) / colors.size,
    g: colors.sum(color => color.g) / colors.size,
    b: colors.sum(color => color.b) / colors.size,
  }
}

// How many times the color jumps between one pixel and the next, down a line 20 cells long.
pub fn edges_below(tab: BrowserTab, top: Vec2) -> Int {
  blues = List.filled_by(40, k => color_at(tab, top.x, top.y + F32(k) / 2).b)
  List.filled_by(39, k => (blues[k] - blues[k + 1]).abs()).count(jump => jump > 15)
}
