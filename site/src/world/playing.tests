// Helpers that play a game as a person would, by nothing but pointing, pressing and letting go.
import shading { Vec2 }
import ./furniture { Choice }
import ./hand { Gesture }
import ./kitchen { Kitchen }

// At this pace it takes over two seconds to drag something across the floor.
const cells_per_tick: F32 = 3
const ticks_to_press = 12

// A move with no `from` is a tap. One at second 0 is made before Begin.
pub data Move { second: Size, choice: Choice, from: Vec2?, to: Vec2 }

pub fn Move.tap(second: Size, choice: Choice, at: Vec2) -> Move {
  Move { second, choice, from: none, to: at }
}

pub fn Move.drag(second: Size, choice: Choice, from: Vec2, to: Vec2) -> Move {
  Move { second, choice, from, to }
}

// There's one for each tick. Pointing at the same place again is holding still.
fn Move.gestures(self) -> List<Gesture> {
  from = @from else @to
  steps = ((@to - from).length() / cells_per_tick).ceil().to_int_clamped(1, 1000)
  List.filled(ticks_to_press, Gesture.point(from))
    + [Gesture.press(@choice)]
    + List.filled_by(steps, k => Gesture.point(from.mix(@to, F32(k + 1) / F32(steps))))
    + List.filled(ticks_to_press, Gesture.point(@to))
    + [Gesture.release]
}

// Plays until the cook comes. The hand gets a second to go from one move to the next.
pub fn play(edit kitchen: Kitchen, moves: [Move]) {
  var free_at = 0
  for move in moves {
    if move.second > 0 {
      expect move.second * 60 >= free_at
      while kitchen.ticks < move.second * 60 { kitchen.step() }
    }

    for gesture in move.gestures() {
      kitchen.make(gesture)
      if move.second > 0 { kitchen.step() } else { kitchen.carry() }
    }

    free_at = kitchen.ticks + 60
  }

  while kitchen.verdict is none { kitchen.step() }
}
