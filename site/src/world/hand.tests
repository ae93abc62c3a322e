import shading { vec2 }
import ../rules/mess { bucket_capacity }
import ./handling { dragging, pressing_at, tapping_at }
import ./jobs { Job }

const mop_at: Vec2 = vec2(300, 180)

type Trial { hand: Hand, furniture: Furniture, mess: Mess }

// Begins with one piece at (50, 50).
fn Trial.new(choice: Choice) -> Trial {
  var trial = Trial { hand: Hand(), furniture: Furniture(), mess: Mess() }
  trial.make(tapping_at(vec2(50, 50), choice: choice))
  trial
}

// Makes one gesture at each tick.
fn Trial.make(edit self, gestures: [Gesture]) {
  for gesture in gestures {
    @hand.make(gesture, edit @furniture, edit @mess, mop_at)
    @hand.carry(edit @furniture, edit @mess, mop_at)
  }
}

fn Trial.places(self) -> List<Vec2> { @furniture.pieces.map(piece => piece.at) }

test "a tap on the floor sets a chair down, and a tap on the chair puts it away" {
  var trial = Trial(:chair)
  expect trial.places() == [vec2(50, 50)]
  trial.make(dragging(vec2(55, 30), vec2(56, 31), choice: :bucket))
  expect trial.places() == []
}

test "a tap on the top of a chair's back puts it away" {
  var trial = Trial(:chair)
  trial.make(tapping_at(vec2(50, 10)))
  expect trial.places() == []
}

test "a tap on the counter does nothing" {
  var trial = Trial(:chair)
  trial.make(tapping_at(vec2(200, -20)))
  expect trial.places() == [vec2(50, 50)]
}

test "a piece moves as far as the hand that drags it" {
  var trial = Trial(each(Choice.all))
  trial.make(dragging(vec2(55, 40), vec2(155, 70)))

  // A bucket may take half a second to get there.
  if trial.furniture.pieces[0].kind is :bucket(_) { trial.make(List.filled(29, Gesture.leave)) }
  expect trial.places() == [vec2(150, 80)]
}

test "a touch that's interrupted leaves the chair where it was" {
  var trial = Trial(:chair)
  trial.make([:press(:chair), :leave, :point(vec2(155, 70)), :release])
  expect trial.places() == [vec2(50, 50)]
}

test "a touch that's interrupted in a hurry leaves the bucket where it had got to" {
  var trial = Trial(:bucket)
  trial.make([:press(:chair), :point(vec2(150, 50))])
  water = copy trial.mess.buckets[0].water
  trial.make([:leave, :point(vec2(150, 50)), :release])
  expect trial.places() == [vec2(85, 50)] and trial.mess.buckets[0].water == water
}

test "a bucket that's flung far beyond the screen is down within half a second" {
  var trial = Trial(:bucket)
  trial.make([:press(:chair), :point(vec2(100_000, 50)), :release])
  trial.make(List.filled(29, Gesture.leave))
  expect trial.places() == [vec2(375, 50)] and trial.hand.grip is none
}

test "a tap on a bucket leaves it alone" {
  var trial = Trial(:bucket)
  trial.make([:press(:chair), :point(vec2(53, 50)), :release])
  expect trial.places() == [vec2(50, 50)] and trial.mess.buckets[0].water == bucket_capacity
}

test "a bucket slops over only if it's hurried" {
  (pace, slops) = each((4, false), (12, true))
  var trial = Trial(:bucket)
  trial.make([:press(:bucket)])
  trial.make(List.filled_by(20, k => Gesture.point(vec2(F32(50 + k * pace), 50))))
  expect trial.mess.floor.any(cell => cell.water > 0) == slops
}

test "a bucket that stands still against the counter doesn't slop as the hand hurries on" {
  var trial = Trial(:bucket)
  trial.make([:press(:bucket)])
  trial.make(List.filled_by(20, k => Gesture.point(vec2(50, F32(50 - k * 3)))))
  expect trial.places() == [vec2(50, 15)]

  trial.make([:point(vec2(50, -80))])
  expect trial.places() == [vec2(50, 15)] and trial.mess.buckets[0].water == bucket_capacity
}

test "the bucket that's hurried is the one that slops, and it slops along its own path" {
  hurried = each(0..3)
  var trial = Trial(:chair)
  for k in 0..3 {
    trial.make(tapping_at(vec2(100, F32(30 + k * 50)), choice: :bucket))
  }

  row = 30 + hurried * 50
  trial.make(pressing_at(vec2(100, F32(row))))
  trial.make(List.filled_by(12, k => Gesture.point(vec2(F32(100 + k * 12), F32(row)))))
  on_path = trial.mess.floor[(row - 6) * tiles.width..(row + 6) * tiles.width]
  slopped = on_path.sum(cell => cell.water)
  expect slopped > 0
  for k, bucket in trial.mess.buckets {
    expect bucket_capacity - bucket.water == if k == hurried { slopped } else { 0 }
  }
}

test "a click sets down a chair that was picked up by the keyboard, and doesn't put it away" {
  var trial = Trial(:chair)
  trial.make([:press(:chair), :point(vec2(90, 50)), :press(:chair), :release])
  expect trial.places() == [vec2(90, 50)]
}

test "setting down a piece that has been moved is just like letting go of it" {
  (choice, to) = (each(Choice.all), each(vec2(58, 50), vec2(350, 50)))
  var set_down = Trial(choice), released = Trial(choice)
  rest = List.filled(30, Gesture.point(vec2(100, 150)))
  set_down.make([:press(choice), :point(to), :set_down])
  set_down.make(rest)
  released.make([:press(choice), :point(to), :release])
  released.make(rest)
  expect set_down.places() == [to] and set_down.hand.grip is none
  expect set_down.mess == released.mess
}

test "setting down a piece that hasn't been moved leaves it there, and an empty hand does nothing" {
  var trial = Trial(each(Choice.all))
  trial.make([:toggle(:chair), :set_down, :point(vec2(150, 50)), :set_down, :release])
  expect trial.places() == [vec2(50, 50)] and trial.hand.grip is none
}

fn with_barrel() -> Trial {
  Trial { hand: Hand(), furniture: Furniture(barrels: [vec2(100, 100)]), mess: Mess() }
}

test "a tap, a drag and Enter twice on a barrel change nothing" {
  (choice, on_it) = (each(Choice.all), each(vec2(100, 110), vec2(100, 90), vec2(100, 65)))
  var trial = with_barrel()
  trial.make(tapping_at(on_it, choice: choice))
  trial.make([:press(choice), :point(vec2(200, 100)), :release])
  trial.make([:point(on_it), :toggle(choice), :toggle(choice)])
  expect trial.furniture == with_barrel().furniture and trial.hand.grip is none
  expect (trial.furniture.spare(:chair), trial.furniture.spare(:bucket)) == (8, 3)
}

test "a chair that's dragged onto a barrel ends beside it" {
  var trial = with_barrel()
  trial.make(dragging(vec2(200, 100), vec2(100, 100)))
  expect trial.places()[0] == vec2(100, 100)
  expect 30 <= (trial.places()[1] - vec2(100, 100)).length() < 31
}

fn in_job(job: Job) -> Trial {
  Trial { hand: Hand(), furniture: job.set_up().furniture, mess: Mess() }
}

// Taps with the pointer, or presses Enter twice. Gives how many chairs are then left.
fn Trial.tap(edit self, at: Vec2, by_key: Bool) -> Int {
  @make([:point(at)])
  if by_key { @make([:toggle(:chair), :toggle(:chair)]) } else { @make([:press(:chair), :release]) }
  @furniture.spare(:chair)
}

test "a tap on a barrel's lid spares the chair behind it" {
  by_key = each(false, true)
  var trial = in_job(:corners)
  trial.make(dragging(vec2(340, 110), vec2(285, 129)))
  expect trial.places().last() == vec2(285, 129)
  expect trial.tap(vec2(285, 132), by_key) == 1
  expect trial.tap(vec2(285, 117), by_key) == 2
}

test "a tap on a chair's back puts it away, though a barrel is behind it" {
  (by_key, on_back) = (each(false, true), each(vec2(235, 112), vec2(235, 119)))
  var trial = in_job(:delivery)
  expect trial.tap(vec2(235, 147), by_key) == 1 and trial.places().last() == vec2(235, 147)
  expect trial.tap(vec2(235, 95), by_key) == 1
  expect trial.tap(on_back, by_key) == 2
}
