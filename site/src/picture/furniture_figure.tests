import ../world/furniture { Choice, Furniture }
import ../world/hand { Hand }
import ../world/handling { every_kind, kitchen_with }

const middle: Vec2 = vec2(100, 100)
const mop_at: Vec2 = vec2(300, 180)

fn piece_under(point: Vec2, edit furniture: Furniture, edit mess: Mess) -> Size? {
  var hand = Hand()
  hand.make(:point(point), edit furniture, edit mess, mop_at)
  hand.piece(furniture)
}

test "a piece can be taken by any part that's drawn, and not from floor that's well clear of it" {
  var furniture = kitchen_with([(each(every_kind), middle)]).furniture
  var mess = Mess(), sketch = Sketch()
  add(edit sketch, furniture.pieces[0], mess)

  for y in -70..=40 {
    for x in -40..=40 {
      point = middle + vec2(F32(x), F32(y))
      if sketch.shapes.any(shape => shape.coverage(point, 1) > 0.5) {
        expect piece_under(point, edit furniture, edit mess) == 0
      } else if sketch.shapes.all(shape => shape.blurred(8).coverage(point, 0) == 0)
          and sketch.shadows.all(shadow => shadow.coverage(point, 0) == 0) {
        expect piece_under(point, edit furniture, edit mess) is none
      }
    }
  }
}

test "of two pieces that touch, each is taken by its own seat or mouth" {
  var furniture = kitchen_with([(each(every_kind), middle)]).furniture, mess = Mess()
  _ = furniture.add(each(Choice.all), middle + direction(F32(each(0..8)) * pi / 4) * 30.1, mop_at)
  for index, piece in copy furniture.pieces {
    expect piece_under(above(piece.at, water_height), edit furniture, edit mess) == index
  }
}
