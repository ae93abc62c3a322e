// The canvas, which turns the pointer and the arrow keys into gestures.
import browser
import shading { Vec2, vec2 }
import ../picture/camera
import ../rules/tiles
import ./game

const key_stride: F32 = 10

fn place_of(event: PointerEvent) -> Vec2 {
  size = vec2(F32(event.width), F32(event.height))
  shown = camera.fitting(size)
  shown.top_left + shown.size * vec2(F32(event.x), F32(event.y)) / size
}

pub view Room() {
  var hand_at = tiles.size / 2

  // There's only one hand, so a second finger is ignored while the first is down.
  var pointer_id: Int? = none

  fn point(at: Vec2, time: F64) {
    @hand_at = at
    game.make(:point(at), moved_at: time)
  }

  fn follow(event: PointerEvent) {
    if (@pointer_id else event.id) == event.id { point(place_of(event), event.time_stamp) }
  }

  fn press(event: PointerEvent) {
    if event.button != 0 or @pointer_id is not none { return }
    @pointer_id = event.id
    follow(event)
    game.make(:press(game.chosen))
  }

  fn release(event: PointerEvent) {
    if @pointer_id != event.id { return }
    @pointer_id = none
    game.make(:release)
  }

  fn leave(event: PointerEvent) {
    if (@pointer_id else event.id) != event.id { return }
    @pointer_id = none
    game.make(:leave)
  }

  fn nudge(event: KeyEvent, x: F32, y: F32) {
    point(tiles.keep_inside(@hand_at + vec2(x, y) * key_stride, 5), event.time_stamp)
  }

  fn grab_or_drop() {
    game.make(:point(@hand_at))
    game.make(:toggle(game.chosen))
  }

  <canvas
    id="room"
    role="application"
    aria-label="An enchanted mop on a kitchen floor. The arrow keys move your hand, and Enter picks up or sets down a chair or a bucket."
    tabindex="0"
    on.mount={game.show_on(element)}
    on.pointerdown={press(event)}
    on.pointermove={follow(event)}
    on.pointerup={release(event)}
    on.pointercancel={leave(event)}
    on.pointerleave={leave(event)}
    on.keydown.left.prevent={nudge(event, -1, 0)}
    on.keydown.right.prevent={nudge(event, 1, 0)}
    on.keydown.up.prevent={nudge(event, 0, -1)}
    on.keydown.down.prevent={nudge(event, 0, 1)}
    on.keydown.enter={if not event.repeat { grab_or_drop() }}
  ></canvas>
}
