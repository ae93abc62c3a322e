// Which piece a press takes, going by the outline that each one has in the picture. figures.tests
// and furniture_figure.tests hold these numbers to the drawings.
import shading { Vec2, mix, saturate, vec2 }
import ./furniture { Kind, Piece, water_height }

// A piece has an upright line through its middle, from the floor to its `top`. A press has to come
// within this many cells of that line, which takes in the piece and a little floor around it.
const reach: F32 = 18

// A near miss is measured to the point this far up that line, where a piece seems to be.
const middle_height: F32 = 10

// What's drawn is, to within a cell or two, an oval at each of the heights `low` and `high`, and
// all that's between them. `foot` and `head` are half of those ovals' sizes.
data Outline { top: F32, low: F32, foot: Vec2, high: F32, head: Vec2 }

// The gaps in a chair count as the chair.
const chair = Outline { top: 26, low: -11, foot: vec2(14.5, 3), high: 17, head: vec2(14.5, 26) }
const barrel = Outline { top: 26, low: 4, foot: vec2(15.5, 16.5), high: 21, head: vec2(15.5, 16.5) }

const bucket = Outline {
  top: water_height,
  low: -5,
  foot: vec2(12.5, 9),
  high: water_height,
  head: vec2(17.5, 12),
}

// Of the pieces in reach, it's the one that's drawn on top at this point, or the nearest if none is
// drawn there. Pieces are drawn from far to near.
pub fn piece_at(point: Vec2, pieces: [Piece]) -> Size? {
  in_reach = pieces.filter(piece => is_in_reach(piece, point))
  on_top = in_reach.sorted_by(piece => piece.at.y).last_where(piece => covers(piece, point))
  nearest = try in_reach.min_by(piece => (piece.at - vec2(0, middle_height) - point).length())
  pieces.find(on_top else nearest)
}

fn is_in_reach(piece: Piece, point: Vec2) -> Bool {
  height = (piece.at.y - point.y).clamp(0, outline_of(piece.kind).top)
  (piece.at - vec2(0, height) - point).length() < reach
}

fn covers(piece: Piece, point: Vec2) -> Bool {
  outline = outline_of(piece.kind)
  up = saturate((piece.at.y - point.y - outline.low) / (outline.high - outline.low))
  center = piece.at - vec2(0, mix(outline.low, outline.high, up))
  ((point - center) / outline.foot.mix(outline.head, up)).length() <= 1
}

table outline_of(kind: Kind) -> Outline {
  :chair     => chair
  :bucket(_) => bucket
  :barrel    => barrel
}
