// The view. The floor is drawn from straight above, and a thing's height moves it up the picture.
import shading { Camera2d, Vec2, vec2 }
import ../rules/tiles

const room_top_left: Vec2 = vec2(-10, -92)
const room_bottom_right: Vec2 = tiles.size + 10

// Shows the whole room in the middle of a canvas, and whatever else fits around it.
pub fn fitting(canvas_size: Vec2) -> Camera2d {
  canvas = canvas_size.max(vec2(1, 1))
  size = canvas * ((room_bottom_right - room_top_left) / canvas).max_abs_component()
  Camera2d { top_left: (room_top_left + room_bottom_right - size) / 2, size }
}
