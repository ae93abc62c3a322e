import math { tau }
import shading { Vec2, direction, vec2 }
import ../world/furniture { Kind }
import ../world/handling { every_kind, kitchen_with }
import ../world/jobs { Job }

const middle: Vec2 = vec2(80, 90)

// The picture is read at each cell of a square with this many on a side, around the middle.
const side = 130

fn point_of(cell: Int) -> Vec2 {
  middle - vec2(65, 80) + vec2(F32(cell % side), F32(cell / side))
}

// Which cells show the piece. For a chair, that counts the gaps in its back.
fn cells_of(piece: Piece, kitchen: Kitchen) -> List<Bool> {
  var sketch = Sketch()
  furniture_figure.add(edit sketch, piece, kitchen.mess)
  var shown = List.filled_by(side * side, cell => {
    point = point_of(cell)
    (point - piece.at).length() < 50 and sketch.shapes.any(shape => shape.coverage(point, 1) > 0.5)
  })

  if piece.kind is :chair {
    for cell in side..side * side {
      if shown[cell - side] and point_of(cell).y < piece.at.y - 12 { shown[cell] = true }
    }
  }

  shown
}

// For each cell, the piece that's drawn over all the others there.
fn on_top(kitchen: Kitchen) -> List<Size?> {
  var top: List<Size?> = List.filled(side * side, none)
  for (_, figure) in far_to_near(kitchen) {
    :piece(piece) = figure else continue
    for cell, is_shown in cells_of(piece, kitchen) {
      if is_shown { top[cell] = kitchen.furniture.pieces.find(piece) }
    }
  }

  top
}

fn expect_presses_go_on_top(take kitchen: Kitchen) {
  top = on_top(kitchen)
  for cell, shown in top {
    if shown is none { continue }
    kitchen.make(:point(point_of(cell)))
    taken = kitchen.hand.piece(kitchen.furniture)
    expect taken is not none
    expect taken == shown or any k in 0..49 {
      (x, y) = (k % 7 - 3, k / 7 - 3)
      x * x + y * y <= 9 and top[cell + y * side + x] == taken
    }
  }
}

test "of any two pieces that touch, a press takes the one that's drawn on top, within three cells" {
  set_time_limit(3m)
  beside = middle + direction(F32(each(0..16)) * tau / 16) * 30.1
  expect_presses_go_on_top(kitchen_with([(each(every_kind), middle), (each(every_kind), beside)]))
}

type Degrees = Int where 0 <= it < 360

test "so it does in any cluster of three" (kinds: [Kind; 3], first: Degrees, second: Degrees) {
  set_time_limit(3m)
  turns = [F32(first), F32(first + 62 + second * 236 / 360)]
  around = turns.map(turn => middle + direction(turn * tau / 360) * 30.1)
  expect_presses_go_on_top(kitchen_with([
    (kinds[0], middle),
    (kinds[1], around[0]),
    (kinds[2], around[1]),
  ]))
}

// The middle of the hand's ring, to the nearest cell, in The Midnight Feast.
fn ring_with_hand_at(at: Vec2) -> Vec2? {
  var kitchen = Job.feast.set_up(), sketch = Sketch()
  kitchen.make(:point(at))
  add_hand(edit sketch, kitchen, 0)
  if sketch.shapes.is_empty() { return none }
  var sum = Vec2.zero()
  for dash in sketch.shapes { sum += dash.center }
  (sum / F32(sketch.shapes.size)).map(part => part.round())
}

test "the hand rings the player's piece or the bare floor, and not a barrel or the counter" {
  expect ring_with_hand_at(vec2(255, 120)) == vec2(255, 130)
  expect ring_with_hand_at(vec2(340, 40)) == vec2(340, 40)
  expect ring_with_hand_at(vec2(285, 180)) is none and ring_with_hand_at(vec2(340, -30)) is none
}
