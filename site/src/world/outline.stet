// The part of the picture that a piece fills, to within a cell or two. figures.tests holds these
// outlines to the drawings.
import shading { Vec2, mix, saturate, vec2 }
import ./furniture { Piece, water_height }

// It's an oval at each of two heights over the floor, and all that's between them. `foot` and
// `head` are half of those ovals' sizes.
data Outline { low: F32, foot: Vec2, high: F32, head: Vec2 }

const chair = Outline { low: -11, foot: vec2(14.5, 3), high: 17, head: vec2(14.5, 26) }
const barrel = Outline { low: 4, foot: vec2(15.5, 16.5), high: 21, head: vec2(15.5, 16.5) }
const bucket = Outline { low: -5, foot: vec2(12.5, 9), high: water_height, head: vec2(17.5, 12) }

// The gaps in a chair count as the chair.
pub fn covers(piece: Piece, point: Vec2) -> Bool {
  outline = match piece.kind {
    :chair => chair
    :bucket(_) => bucket
    :barrel => barrel
  }

  up = saturate((piece.at.y - point.y - outline.low) / (outline.high - outline.low))
  center = piece.at - vec2(0, mix(outline.low, outline.high, up))
  ((point - center) / outline.foot.mix(outline.head, up)).length() <= 1
}
