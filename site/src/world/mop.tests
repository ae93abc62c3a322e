import random
import shading { vec2 }
import ../rules/tiles
import ../rules/wash { Wash }
import ./puddles

const start: Vec2 = vec2(105, 105)
const small_spill: Vec2 = vec2(45, 105)
const big_spill: Vec2 = vec2(305, 105)

type Trial { mess: Mess, mop: Mop, furniture: Furniture }

fn Trial.new() -> Trial {
  var mess = Mess()
  puddles.pour(edit mess, small_spill, 5, Wash { water: 1000, jam: 30_000 })
  puddles.pour(edit mess, big_spill, 5, Wash { soot: 20_000, blue_paint: 20_000 })
  mess.rinse(0, soak)
  Trial { mess, mop: Mop(start), furniture: Furniture() }
}

fn Trial.add(edit self, choice: furniture.Choice, x: F32, y: F32) {
  _ = @furniture.add(choice, vec2(x, y), @mop.walker.at)
}

fn Trial.fence_off_right_half(edit self) {
  for k in 0..6 { @add(:chair, 200, 18 + F32(k) * 35) }
}

fn Trial.run_until(edit self, chore: Chore) {
  for _ in 0..1200 {
    if @mop.chore == chore { return }
    @mop.step(edit @mess, @furniture)
    expect @furniture.is_open[@mop.walker.patch()]
  }

  panic("the mop never got to that chore")
}

test "the mop goes to the bigger of two spills, though it's farther, and takes most of it up" {
  var trial = Trial()
  trial.run_until(:seeking_dirt)
  trial.run_until(:scrubbing)
  expect trial.mop.walker.at == big_spill

  trial.run_until(:seeking_dirt)
  expect trial.mess.floor[tiles.cell_at(big_spill)].grime() < 40_000 / 4
  expect trial.mess.floor[tiles.cell_at(small_spill)].jam > 25_000
}

test "it goes around a chair that's put in its way, and leaves the floor under it dry" {
  var trial = Trial()
  trial.run_until(:seeking_dirt)
  trial.add(:chair, 200, 105)
  trial.run_until(:scrubbing)
  expect trial.mop.walker.at == big_spill
  for y in 93..118 { expect trial.mess.floor[y * tiles.width + 200].water == 0 }
}

test "with the dirtiest patch under a barrel, it picks the dirtiest that it can reach" {
  var trial = Trial { ..Trial(), furniture: Furniture(barrels: [big_spill]) }
  trial.run_until(:seeking_dirt)
  trial.run_until(:scrubbing)
  expect trial.mop.walker.at == small_spill
}

test "a fence of chairs turns it to the dirt that it can still reach" {
  var trial = Trial()
  trial.run_until(:seeking_dirt)
  trial.fence_off_right_half()
  trial.run_until(:scrubbing)
  expect trial.mop.walker.at == small_spill
}

test "after two patches it rinses in the nearest bucket" {
  var trial = Trial()
  trial.add(:bucket, 100, 30)
  trial.add(:bucket, 360, 180)
  trial.run_until(:rinsing(1))
  before = trial.mess.strands.sum(strand => strand.soot)
  trial.run_until(:seeking_dirt)
  expect trial.mess.buckets[1].soot > before / 2 > 0
  expect trial.mess.buckets[0].soot == 0
}

test "a nearer bucket is taken though it's on the slant" {
  (farther, nearer) = each((vec2(-150, 0), vec2(-85, 85)), (vec2(-46, 77), vec2(67, 31)))
  var trial = Trial()
  trial.run_until(:seeking_dirt)
  trial.run_until(:scrubbing)
  for place in [big_spill + farther, big_spill + nearer] { trial.add(:bucket, place.x, place.y) }
  trial.run_until(:climbing_out)
  expect trial.mess.buckets.find_where(water => water.soot > 0) == 1
}

test "wherever three buckets stand, the one that it takes is within a patch of the nearest" (
  seed: u16,
) {
  set_time_limit(3m)
  var scrubbed = Trial(), rng = random.new(seed)
  for chore in [Chore.seeking_dirt, :scrubbing] { scrubbed.run_until(chore) }
  for _ in 1..scrub_ticks { scrubbed.mop.step(edit scrubbed.mess, scrubbed.furniture) }

  for _ in 0..5 {
    var trial = copy scrubbed
    for _ in 0..3 {
      (x, y) = rng.float32_pair()
      trial.add(:bucket, x * 390, y * 210)
    }

    trial.run_until(:climbing_out)
    distances = trial.furniture.pieces.map(piece => (piece.at - big_spill).length())
    taken = trial.mess.buckets.find_where(water => water.soot > 0) else panic("it has rinsed")
    expect distances.all(distance => distances[taken] < distance + 10)
  }
}

test "a bucket that's just behind a fence is as far as the walk around it" {
  var trial = Trial()
  for chore in [Chore.seeking_dirt, :scrubbing] { trial.run_until(chore) }
  for k in 0..5 { trial.add(:chair, 340, 18 + F32(k) * 35) }
  trial.add(:bucket, 375, 60)
  trial.add(:bucket, 185, 105)
  trial.run_until(:climbing_out)
  expect trial.mess.buckets.find_where(water => water.soot > 0) == 1
}

test "with its bucket fenced off it carries on, and rinses once there's a gap" {
  var trial = Trial()
  trial.fence_off_right_half()
  trial.add(:bucket, 235, 105)
  for chore in [Chore.seeking_dirt, :scrubbing, :seeking_dirt] { trial.run_until(chore) }
  expect trial.mop.lacks_bucket(trial.furniture)

  trial.furniture.put_away(2)
  trial.run_until(:rinsing(0))
  expect not trial.mop.lacks_bucket(trial.furniture)
}

test "a bucket that's snatched away rinses nothing, until the mop has caught up with it" {
  var trial = Trial()
  trial.add(:bucket, 360, 180)
  trial.run_until(:rinsing(0))
  trial.furniture.move(0, vec2(200, 30), trial.mop.walker.at)
  trial.run_until(:seeking_bucket)
  expect trial.mess.buckets[0].soot == 0
  trial.run_until(:climbing_out)
  expect trial.mess.buckets[0].soot > 0
}

test "from its hop into a bucket until it lands again, it leaves the floor alone" {
  var trial = Trial()
  trial.add(:bucket, 360, 180)
  trial.run_until(:rinsing(0))
  before = trial.mess.floor
  trial.run_until(:climbing_out)
  for _ in 0..15 { trial.mop.step(edit trial.mess, trial.furniture) }
  expect trial.mop.height() > 5 and trial.mess.floor == before
  expect trial.mess.strands.all(strand => strand.water == soak)

  trial.run_until(:seeking_dirt)
  expect trial.mop.height() == 0 and trial.mess.floor != before
}

test "it scrubs two patches for each rinse, and each hop is a short one that ends in the bucket" {
  var trial = Trial(), done = ""
  buckets = [vec2(100, 30), vec2(360, 180)]
  for place in buckets { trial.add(:bucket, place.x, place.y) }
  for _ in 0..40 * clock.ticks_per_second {
    (chore, head) = (trial.mop.chore, trial.mop.head)
    trial.mop.step(edit trial.mess, trial.furniture)
    if trial.mop.chore == chore { continue }
    if chore is :scrubbing { done.add("s") }
    if chore is :rinsing(bucket) {
      done.add("R")
      expect (head.at - buckets[bucket]).length() < 0.01
      expect (trial.mop.walker.at - buckets[bucket]).length() < 33
    }
  }

  expect done.starts_with("ssRssRssR")
}

test "every strand trades with the floor" {
  var trial = Trial()
  trial.mop.step(edit trial.mess, trial.furniture)
  expect trial.mess.strands.all(strand => strand.water < soak)
}
