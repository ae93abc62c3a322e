import ../rules/accounts
import ../rules/wash { Wash }
import ./handling {
  bringing_chair_to, dragging, make_all, pressing_at, pulling, ring_around_mop, tapping_at,
}

fn Kitchen.run(edit self, seconds: Int) {
  for _ in 0..seconds * ticks_per_second { @step() }
}

test "the cat spills the jam within ten seconds, and the soot after her nap" {
  var kitchen = Kitchen(1)
  expect kitchen.mess.spilled.jam == 0
  kitchen.run(10)
  first = kitchen.mess.spilled
  expect first.jam > 0

  kitchen.run(40)
  expect kitchen.mess.spilled.jam == first.jam and kitchen.mess.spilled.soot > 0
}

test "a jar that the cat aims at a chair lands beside it" {
  var kitchen = Kitchen(1)
  _ = kitchen.furniture.add(:chair, vec2(110, 95), mop_start)
  while kitchen.mess.spilled.jam == 0 { kitchen.step() }
  expect kitchen.cat.aim == vec2(110, 90) and kitchen.jars[Int(Dirt.jam)].mark == vec2(110, 75)
}

test "a jar lands beside a chair that's set at the very center of the cat's ring" {
  var kitchen = Kitchen(1)
  make_all(edit kitchen, tapping_at(kitchen.cat.aim))
  while kitchen.mess.spilled.jam == 0 { kitchen.step() }
  expect (kitchen.jars[Int(Dirt.jam)].mark - kitchen.cat.aim).length() == 20
}

test "the score counts seconds" {
  var kitchen = Kitchen(1)
  kitchen.run(5)
  expect kitchen.score.run == 5
}

test "the cook comes at the very tick when time is up, and nothing changes her verdict afterward" {
  var kitchen = Kitchen(1, terms: Terms { seconds: 3, goals: [60, 70, 91] })
  for _ in 0..179 { kitchen.step() }
  expect kitchen.verdict is none
  kitchen.step()
  verdict = Verdict { seconds: 3, clean_tiles: kitchen.score.clean_tiles(), spoiled: [], stars: 2 }

  expect kitchen.verdict == verdict

  kitchen.run(10)
  expect kitchen.score.clean_tiles() < 70 and kitchen.verdict == verdict
}

// The jam lands on this tile just before the sixth count.
const under_jam = 2 * 13 + 3

test "a guarded tile that gets dirty loses the job at that second's count, even if it's the last" {
  terms = Terms { seconds: each(60, 6), goals: [10, 20, 30], guarded: [0, under_jam] }
  var kitchen = Kitchen(1, terms: terms)
  for _ in 0..359 { kitchen.step() }
  expect kitchen.verdict is none
  kitchen.step()
  clean_tiles = kitchen.score.clean_tiles()
  expect clean_tiles > 30
  expect kitchen.verdict == Verdict { seconds: 6, clean_tiles, spoiled: [under_jam], stars: 0 }
}

test "every bucket settles by about half in 17 seconds" {
  bucket = each(0..3)
  var kitchen = Kitchen(1)
  kitchen.furniture = Furniture()  // This keeps the mop out of the buckets.
  kitchen.mess.spill(0, Wash { water: 1_000_000, soot: 9_000_000 })
  kitchen.mess.touch(0, 0, 100)
  kitchen.mess.rinse(bucket, mop.soak)
  soot = kitchen.mess.buckets[bucket].soot

  kitchen.run(17)
  expect kitchen.mess.silt[bucket].soot * 100 / soot == 49
  expect kitchen.mess.silt[bucket].soot + kitchen.mess.buckets[bucket].soot == soot
}

test "a foul bucket's dirt is booked as spilled, spares the mop at first, and settles as usual" {
  var kitchen = Kitchen(1, layout: Layout { ..free_play, murk: Wash { soot: 9_000_000 } })
  expect kitchen.mess.buckets[0].soot == kitchen.mess.spilled.soot == 9_000_000
  expect kitchen.mess.strands.all(strand => strand.grime() == 0)

  kitchen.furniture = Furniture()  // This keeps the mop out of the bucket.
  kitchen.run(17)
  expect kitchen.mess.silt[0].soot * 100 / 9_000_000 == 49
}

test "every bucket makes good a dry mop's rinse in 18 seconds" {
  bucket = each(0..3)
  var kitchen = Kitchen(1)
  (kitchen.furniture, kitchen.mess) = (Furniture(), Mess())
  kitchen.mess.rinse(bucket, mop.soak)

  kitchen.run(17)
  expect kitchen.mess.buckets[bucket].water < bucket_capacity
  kitchen.run(1)
  expect kitchen.mess.buckets[bucket].water == bucket_capacity
}

test "no strand of a parched mop comes out spotless from a bucket that's been shaken nearly dry" {
  set_time_limit(3m)
  var kitchen = Kitchen(1)
  for post in ring_around_mop { _ = kitchen.furniture.add(:chair, post, mop_start) }
  kitchen.run(120)
  make_all(edit kitchen, pressing_at(vec2(195, 50), choice: :bucket))
  for tick in 0..8 * ticks_per_second {
    kitchen.make(:point(vec2(if tick / 6 % 2 == 0 { 15 } else { 130 }, 15)))
    kitchen.step()
  }

  kitchen.furniture.put_away(3)
  kitchen.make(:point(mop_start + vec2(38, 0)))
  kitchen.make(:release)
  for _ in 0..10 * ticks_per_second {
    if kitchen.mop.chore is not :climbing_out { kitchen.step() }
  }

  expect kitchen.mop.chore is :climbing_out and kitchen.mess.strands[55].water < mop.soak
  expect kitchen.mess.strands.count(strand => strand.water == 0 or strand.grime() == 0) == 0
}

fn two_seconds_in() -> Kitchen {
  var kitchen = Kitchen(1)
  kitchen.run(2)
  kitchen
}

fn Kitchen.pause(edit self, ticks: Int) {
  for _ in 0..ticks { @carry() }
}

const flick: List<Gesture> = pulling(vec2(195, 50), vec2(45, 50))

fn Kitchen.expect_flick_slopped(self, before: Kitchen) {
  expect @furniture.place_of(0) == vec2(45, 50)
  expect before.mess.buckets[0].water - @mess.buckets[0].water == 3_360_960
  on_path = List.filled_by(12 * 162, k => (44 + k / 162) * 390 + 39 + k % 162)
  expect on_path.sum(cell => @mess.floor[cell].water - before.mess.floor[cell].water) == 3_360_960
}

test "a bucket that's flicked slops the same however soon it's let go" {
  before = two_seconds_in()
  var kitchen = copy before
  make_all(edit kitchen, flick)
  kitchen.pause(each(60, 3, 1, 0))
  kitchen.make(:release)
  kitchen.pause(30)
  kitchen.expect_flick_slopped(before)
}

test "a tap in the same frame as a flick sets its chair down, and doesn't cancel the slop" {
  before = two_seconds_in()
  var kitchen = copy before
  make_all(edit kitchen, flick)
  kitchen.make(:release)
  make_all(edit kitchen, tapping_at(vec2(100, 180)))
  kitchen.pause(30)
  expect kitchen.furniture.pieces[3] == furniture.Piece { at: vec2(100, 180), kind: :chair }
  kitchen.expect_flick_slopped(before)
}

test "a bucket that's carried gently and let go without stopping slops nothing" {
  before = two_seconds_in()
  var kitchen = copy before
  make_all(edit kitchen, pressing_at(vec2(195, 50)))
  for tick in 1..=38 {
    kitchen.pause(1)
    kitchen.make(:point(vec2(F32(max(195 - tick * 4, 45)), 50)))
  }

  kitchen.make(:release)
  kitchen.pause(30)
  expect kitchen.furniture.place_of(0) == vec2(45, 50) and kitchen.mess == before.mess
}

test "a chair that's flicked slops nothing" {
  before = two_seconds_in()
  var kitchen = copy before
  make_all(edit kitchen, dragging(vec2(45, 170), vec2(195, 170)))
  kitchen.pause(30)
  expect kitchen.furniture.pieces[1].at == vec2(195, 170) and kitchen.mess == before.mess
}

type Reach = Int where -220 <= it <= 220
type Delay = Int where 0 <= it <= 8

// What the hand does just after it has let go.
type Sequel = stays | moves_on | leaves | lifts_again

// The hand's place is measured from the mop, which is often in the bucket's way.
test "letting go of a bucket slops just what holding the hand still would" (
  x: Reach,
  y: Reach,
  delay: Delay,
  is_paused: Bool,
  by_key: Bool,
  sequel: Sequel,
) {
  set_time_limit(5m)
  var held = Kitchen(1)
  make_all(edit held, pulling(vec2(190, 40), mop_start + vec2(F32(x), F32(y))))
  var dropped = copy held
  for tick in 0..delay + 30 {
    if tick == delay {
      dropped.make(if by_key { :toggle(:chair) } else { :release })
      match sequel {
        :stays => {}
        :moves_on => dropped.make(:point(vec2(300, 20)))
        :leaves => dropped.make(:leave)
        :lifts_again => make_all(edit dropped, [:point(vec2(300, 20)), :release])
      }
    }

    if is_paused { held.carry() } else { held.step() }
    if is_paused { dropped.carry() } else { dropped.step() }
    expect dropped.mess.buckets == held.mess.buckets
  }

  expect dropped.hand.grip is none
  if is_paused {
    held.make(:release)
    expect dropped.mess == held.mess and dropped.furniture == held.furniture
  }
}

test "a press that follows a flick acts as it would once the bucket had arrived" (
  x: Reach,
  y: Reach,
  delay: Delay,
  by_key: Bool,
) {
  set_time_limit(5m)
  to = mop_start + vec2(F32(x), F32(y))
  next = each(to, vec2(190, 40), vec2(45, 160))
  var patient = Kitchen(1)
  make_all(edit patient, pulling(vec2(190, 40), to))
  var hasty = copy patient
  patient.pause(30)
  patient.make(:release)
  hasty.make(:release)
  hasty.pause(delay)

  press = if by_key { Gesture.toggle(:bucket) } else { :press(:bucket) }
  make_all(edit patient, [:point(next), press])
  make_all(edit hasty, [:point(next), press])
  expect hasty.hand == patient.hand and hasty.furniture == patient.furniture
  expect hasty.mess == patient.mess
}

// Plays as an attentive person would, by keeping the clearest bucket beside the mop and leaving
// the others in the corners to settle.
fn Kitchen.tend(edit self) {
  _ = @furniture.add(:bucket, Vec2.zero(), @mop.walker.at)
  if @mop.chore is not :scrubbing { return }
  murk = @mess.buckets.map(bucket => bucket.grime())
  for index, piece in copy @furniture.pieces {
    bucket = piece.bucket() else continue
    is_clearest = murk.find_where(other => other == murk.min()) == bucket
    @furniture.move(
      index,
      if is_clearest { @mop.walker.at } else { vec2(F32(bucket) * 195, 0) },
      @mop.walker.at,
    )
  }
}

test "after four minutes the floor is presentable only if someone has tended the buckets" {
  set_time_limit(3m)
  is_tended = each(false, true)
  var kitchen = Kitchen(1)
  for _ in 0..80 {
    if is_tended { kitchen.tend() }
    kitchen.run(3)
  }

  expect (kitchen.score.run > 0) == is_tended
}

type Offset = Int where -60 <= it <= 60

test "whatever is dropped in its way, the mop keeps out of the furniture" (
  drags: [(furniture.Choice, Offset, Offset); 8],
) {
  set_time_limit(3m)
  var kitchen = Kitchen(1)
  for (choice, x, y) in drags {
    (head, offset) = (kitchen.mop.head.at, vec2(F32(x), F32(y)))
    make_all(edit kitchen, pulling(head + offset, head + vec2(offset.y, offset.x), choice: choice))
    for _ in 0..40 {
      kitchen.step()
      expect kitchen.furniture.is_open[kitchen.mop.walker.patch()]
    }

    kitchen.make(:release)
  }
}

// This plain model shares no code with the mop. It floods the 39 by 21 patches from where the mop
// stands, and adds up the cells of each one that it reaches.
fn Kitchen.grime_in_reach(self, from: Vec2) -> Map<Int, Int> {
  var found = Map<Int, Int>()
  var edge: List<(Int, Int)> = [
    ((from.x / 10).to_int_clamped(0, 38), (from.y / 10).to_int_clamped(0, 20)),
  ]
  while edge.pop() is some((x, y)) {
    if not (0 <= x < 39 and 0 <= y < 21) or found.has(y * 39 + x) { continue }
    middle = vec2(F32(x * 10 + 5), F32(y * 10 + 5))
    if @furniture.pieces.any(piece => (piece.at - middle).length_squared() < 23 * 23) { continue }

    cells = List.filled_by(100, k => @mess.floor[(y * 10 + k / 10) * 390 + x * 10 + k % 10])
    found[y * 39 + x] =
      cells.sum(cell => cell.jam + cell.soot + cell.blue_paint + cell.yellow_paint)
    edge.extend([(x - 1, y), (x + 1, y), (x, y - 1), (x, y + 1)])
  }

  found
}

test "in a game with a fence of chairs, each patch that's picked is the plain model's dirtiest" {
  set_time_limit(3m)
  (fence_x, chairs) = each((285, 0), (285, 5), (285, 6), (225, 6), (145, 6))
  var kitchen = Kitchen(1), picks = 0
  for k in 0..chairs {
    _ = kitchen.furniture.add(:chair, vec2(F32(fence_x), F32(18 + k * 35)), mop_start)
  }

  for _ in 0..20 * ticks_per_second {
    // The puddles run on after the mop has picked, so the model is shown the floor as it was.
    is_free = kitchen.mop.chore is not :seeking_dirt
    before = if is_free { some(kitchen) } else { none }
    kitchen.step()
    if before is some(was)
        and kitchen.mop.chore is :seeking_dirt
        and was.mess.spilled == kitchen.mess.spilled {
      in_reach = was.grime_in_reach(was.mop.walker.at)
      expect in_reach.get(kitchen.mop.walker.goal()) == in_reach.values().max()
      picks += 1
    }
  }

  expect picks >= 3
}

test "after half a minute of wild gestures, even off the floor, the mop goes back to work" {
  set_time_limit(3m)
  seed = each(0..8)
  var kitchen = Kitchen(seed), rng = random.new(seed)
  for _ in 0..30 * ticks_per_second {
    (x, y) = rng.float32_pair()
    match rng.below(30) {
      0..=3 => kitchen.make(:point(vec2(x * 600, y * 400) - 100))
      4..=5 => kitchen.make(:point(kitchen.mop.head.at))
      6..=7 => kitchen.make(:press(:chair))
      8..=9 => kitchen.make(:press(:bucket))
      10..=11 => kitchen.make(:release)
      12 => kitchen.make(:leave)
      else => {}
    }

    kitchen.step()
    expect kitchen.furniture.is_open[kitchen.mop.walker.patch()]
  }

  kitchen.make(:leave)
  for chore in [mop.Chore.seeking_dirt, :scrubbing, :seeking_dirt] {
    for _ in 0..20 * ticks_per_second {
      if kitchen.mop.chore != chore { kitchen.step() }
    }

    expect kitchen.mop.chore == chore
  }
}

// How many different patches the mop scrubs in the next minute.
fn Kitchen.patches_in_a_minute(edit self) -> Size {
  var scrubbed = Set<Int>()
  for _ in 0..60 * ticks_per_second {
    @step()
    if @mop.chore is :scrubbing { _ = scrubbed.add(@mop.walker.patch()) }
  }

  scrubbed.size
}

test "with its bucket fenced off the mop roams for twenty minutes, and rinses once there's a gap" {
  set_time_limit(10m)
  var kitchen = Kitchen(1)
  for post in [vec2(226, 50), vec2(164, 50), vec2(195, 81), vec2(195, 19)] {
    make_all(edit kitchen, bringing_chair_to(post))
  }

  expect kitchen.furniture.spare(:chair) == 2
  for _ in 0..20 {
    expect kitchen.patches_in_a_minute() >= 5
    expect kitchen.mop.lacks_bucket(kitchen.furniture) and kitchen.mess.buckets[0].grime() == 0
    books = Dirt.all.map(kind => accounts.of(kitchen.mess, kind))
    expect books.all(row => row.floor + row.mop == row.spilled)
  }

  make_all(edit kitchen, tapping_at(vec2(195, 81)))
  kitchen.run(15)
  expect kitchen.furniture.spare(:chair) == 3 and kitchen.mess.buckets[0].grime() > 0
}

type Plight = no_bucket | bucket_fenced | mop_fenced

// The cat has nothing planned, so no spill comes to wet the mop. Nor has it a drop to begin with.
test "a mop that has no water to go to keeps smearing dried dirt about, wherever that lies" {
  set_time_limit(10m)
  var kitchen = Kitchen(1, layout: Layout { spills: [], pieces: [], plan: some([]) })
  var rng = random.new(each(0..3))
  plight = each(Plight.all)
  kitchen.mess = Mess()
  for kind in Dirt.all {
    (x, y) = rng.float32_pair()
    crust = Wash.by_kind(0, other => if other == kind { 30_000 } else { 0 })
    puddles.pour(edit kitchen.mess, vec2(x * 200, y * 210), 20, crust)
  }

  if plight is not :no_bucket {
    _ = kitchen.furniture.add(:bucket, vec2(375, 15), mop_start)
    wall = List.filled_by(6, k => vec2(240, F32(18 + k * 35)))
    corner = [vec2(340, 15), vec2(345, 50), vec2(375, 55)]
    for post in if plight is :mop_fenced { wall } else { corner.list() } {
      _ = kitchen.furniture.add(:chair, post, mop_start)
    }
  }

  for _ in 0..2 { expect kitchen.patches_in_a_minute() >= 5 }
  expect kitchen.mop.lacks_bucket(kitchen.furniture)
}
