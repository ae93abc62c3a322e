// Lists of gestures, for the tests that move furniture in no time at all. To play at a person's
// pace, use playing.tests.
import math { tau }
import shading { Vec2, direction, vec2 }
import ./furniture { Kind }
import ./hand { Gesture }
import ./kitchen { Kitchen }

// In each of these, `kind` is what comes out if the press is on bare floor.
pub fn pressing_at(at: Vec2, kind: Kind = :chair) -> List<Gesture> { [:point(at), :press(kind)] }

pub fn tapping_at(at: Vec2, kind: Kind = :chair) -> List<Gesture> {
  pressing_at(at, kind: kind) + [Gesture.release]
}

// The hand is still holding on at the end.
pub fn pulling(from: Vec2, to: Vec2, kind: Kind = :chair) -> List<Gesture> {
  pressing_at(from, kind: kind) + [Gesture.point(to)]
}

pub fn dragging(from: Vec2, to: Vec2, kind: Kind = :chair) -> List<Gesture> {
  pulling(from, to, kind: kind) + [Gesture.release]
}

// This floor is bare in free play. A press on the place itself might take a neighbor instead.
pub const bare_floor: Vec2 = vec2(100, 30)

pub fn bringing_chair_to(place: Vec2) -> List<Gesture> { dragging(bare_floor, place) }

pub fn make_all(edit kitchen: Kitchen, gestures: [Gesture]) {
  for gesture in gestures { kitchen.make(gesture) }
}

// Six chairs at these places fence the mop in where it begins.
pub const ring_around_mop: List<Vec2> =
  List.filled_by(6, k => vec2(185, 135) + direction(F32(k) * tau / 6) * 38)
