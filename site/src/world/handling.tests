// Helpers for the tests that arrange furniture in no time at all, mostly by lists of gestures. To
// play at a person's pace, use playing.tests.
import math { tau }
import shading { Vec2, direction, vec2 }
import ./furniture { Choice, Kind }
import ./hand { Gesture }
import ./kitchen { Kitchen }
import ./layout { Layout }

// In each of these, `choice` is what comes out if the press is on bare floor.
pub fn pressing_at(at: Vec2, choice: Choice = :chair) -> List<Gesture> {
  [:point(at), :press(choice)]
}

pub fn tapping_at(at: Vec2, choice: Choice = :chair) -> List<Gesture> {
  pressing_at(at, choice: choice) + [Gesture.release]
}

// The hand is still holding on at the end.
pub fn pulling(from: Vec2, to: Vec2, choice: Choice = :chair) -> List<Gesture> {
  pressing_at(from, choice: choice) + [Gesture.point(to)]
}

pub fn dragging(from: Vec2, to: Vec2, choice: Choice = :chair) -> List<Gesture> {
  pulling(from, to, choice: choice) + [Gesture.release]
}

// This floor is bare in free play. A press on the place itself might take a neighbor instead.
pub const bare_floor: Vec2 = vec2(100, 30)

pub fn bringing_chair_to(place: Vec2) -> List<Gesture> { dragging(bare_floor, place) }

pub fn make_all(edit kitchen: Kitchen, gestures: [Gesture]) {
  for gesture in gestures { kitchen.make(gesture) }
}

// Six chairs at these places fence the mop in where it begins.
pub const ring_around_mop: List<Vec2> =
  List.filled_by(6, k => vec2(185, 135) + direction(F32(k) * tau / 6) * 38)

pub const every_kind: List<Kind> = [:chair, :bucket(0), :barrel]

// A spotless kitchen with just these pieces. The buckets are numbered as they come out.
pub fn kitchen_with(pieces: [(Kind, Vec2)]) -> Kitchen {
  var layout = Layout { spills: [], pieces: [] }
  for (kind, at) in pieces {
    match kind {
      :chair => layout.pieces.push((:chair, at))
      :bucket(_) => layout.pieces.push((:bucket, at))
      :barrel => layout.barrels.push(at)
    }
  }

  Kitchen(0, layout: layout)
}
