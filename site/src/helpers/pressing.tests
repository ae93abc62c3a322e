// Presses on the page: at a place in the kitchen, in cells, or on a pixel of the window.
import shading { Vec2, vec2 }
import test_tabs { BoundingBox, BrowserTab, css, role }

pub type Pointer = mouse | finger | second_finger

// ## In the kitchen

// The room is 410 by 312 cells around (195, 64), and is as large as the canvas allows. These
// figures are kept apart from the camera's, so that a slip there makes a press miss.
fn on_canvas(tab: BrowserTab, place: Vec2) -> (F64, F64) {
  canvas = tab.bounding_box(css("canvas"))
  scale = min(canvas.width / 410.0, canvas.height / 312.0)
  (canvas.width / 2.0 + F64(place.x - 195) * scale, canvas.height / 2.0 + F64(place.y - 64) * scale)
}

pub fn point_at(tab: BrowserTab, place: Vec2) {
  (x, y) = on_canvas(tab, place)
  tab.point_at(css("canvas"), x, y)
}

pub fn slide_finger_to(tab: BrowserTab, place: Vec2) {
  (x, y) = on_canvas(tab, place)
  tab.finger_move(css("canvas"), x, y)
}

// The mouse's button, or the finger, stays down.
pub fn press_at(tab: BrowserTab, place: Vec2, by: Pointer = :mouse) {
  (x, y) = on_canvas(tab, place)
  press(tab, css("canvas"), x, y, by)
}

pub fn tap_at(tab: BrowserTab, place: Vec2, by: Pointer = :mouse) {
  press_at(tab, place, by: by)
  lift(tab, by)
}

pub fn drag(tab: BrowserTab, from: Vec2, to: Vec2) {
  press_at(tab, from)
  point_at(tab, to)
  tab.pointer_up()
}

// Buckets at these places earn three stars in First Morning, with 70 clean tiles.
pub const three_star_buckets: List<Vec2> = [vec2(96, 120), vec2(344, 164)]

pub fn set_down_buckets(tab: BrowserTab, places: [Vec2]) {
  tab.press("b")
  for place in places { tap_at(tab, place) }
}

// ## In the window

pub data Pixel { x: F64, y: F64 }

// `across` and `down` are shares of the box's size.
pub fn pixel_in(box: BoundingBox, across: F64 = 0.5, down: F64 = 0.5) -> Pixel {
  Pixel { x: box.x + box.width * across, y: box.y + box.height * down }
}

// This presses whatever is there, so it goes by the outermost element that takes presses.
pub fn tap_pixel(tab: BrowserTab, pixel: Pixel, by: Pointer) {
  page = css(if tab.is_visible(role(:dialog)) { "dialog" } else { "html" })
  box = tab.bounding_box(page)
  press(tab, page, pixel.x - box.x, pixel.y - box.y, by)
  lift(tab, by)
}

fn press(tab: BrowserTab, target: Str, x: F64, y: F64, by: Pointer) {
  match by {
    :mouse => {
      tab.point_at(target, x, y)
      tab.pointer_down()
    }
    :finger => tab.finger_down(target, x, y)
    :second_finger => tab.finger_down(target, x, y, finger: 2)
  }
}

fn lift(tab: BrowserTab, by: Pointer) {
  match by {
    :mouse => tab.pointer_up()
    :finger => tab.finger_up()
    :second_finger => tab.finger_up(finger: 2)
  }
}
