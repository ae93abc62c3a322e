// The whole world. It knows nothing of the page or the GPU.
import random { Rng }
import shading { Vec2, vec2 }
import ../rules/inspection { Terms, Verdict, is_just, judge }
import ../rules/mess { BucketId, Mess, bucket_capacity, bucket_count }
import ../rules/patches
import ../rules/wash { Dirt }
import ./cat { Cat }
import ./clock { ticks_per_second }
import ./furniture { Furniture }
import ./hand { Gesture, Hand }
import ./jars { Jar }
import ./layout { Layout, free_play }
import ./mop { Mop }
import ./puddles
import ./score { Score, is_count_of }
import ./strands { Strand }
import ./survey

const mop_start: Vec2 = vec2(185, 135)
const ticks_per_settling = 15
const refill = bucket_capacity / 350

// `jars` has one for each kind of dirt, in the order of `Dirt.all`. Free play has no `terms`, and
// so never has a `verdict`.
pub type Kitchen {
  pub readonly mess: Mess,
  pub readonly mop: Mop,
  pub readonly furniture: Furniture,
  pub readonly jars: List<Jar>,
  pub readonly cat: Cat,
  pub readonly hand: Hand = Hand(),
  pub readonly score: Score,
  pub readonly terms: Terms?,
  pub readonly verdict: Verdict? = none,
  pub readonly ticks: Size = 0,
  splatter: Rng,
  whims: Rng,
}
  // Nothing that happens in a game takes dirt off the books, as swapping in a fresh Mess would.
  claim every method {
    every kind: Dirt { @mess.spilled.dirt(kind) >= old @mess.spilled.dirt(kind) }
  }
  // Nothing changes a job's terms, its barrels, or a verdict that has been given.
  claim every method {
    @terms == old @terms
      and identical(@furniture.barrels(), old @furniture.barrels())
      and (old @verdict is none or @verdict == old @verdict)
  }
  // The cook comes only in a job, and only as its clock moves.
  claim @terms is not none or @verdict is none
  claim every method except [step, count_tiles] { @verdict == old @verdict }

// A layout always opens the same way. The seed decides only what a cat who has no plan does after
// her first nap.
pub fn Kitchen.new(seed: Int, layout: Layout = free_play, terms: Terms? = none) -> Kitchen {
  var mess = Mess(), splatter = random.new(0)
  var furniture = Furniture(supply: layout.supply, barrels: layout.barrels)
  for (choice, at) in layout.pieces { _ = furniture.add(choice, at, mop_start) }
  mess.rinse(0, mop.soak)
  mess.foul(0, layout.murk)
  for (kind, at) in layout.spills {
    var jar = Jar(kind)
    jar.knock(at)
    while jar.stage is not :returning { jar.step(edit mess, furniture, edit splatter) }
  }

  (score, shelf) = (Score(survey.grime_by_patch(mess)), Dirt.all.map(kind => Jar(kind)))
  Kitchen {
    mess,
    mop: Mop(mop_start),
    furniture,
    jars: shelf,
    cat: Cat(layout.plan),
    score,
    terms,
    splatter,
    whims: random.new(seed),
  }
}

pub fn Kitchen.seconds(self) -> Size { @ticks / ticks_per_second }

pub fn Kitchen.is_spill_coming(self) -> Bool {
  @cat.mood is :prowling | :teasing or @jars[Int(@cat.prey)].stage is :falling
}

pub fn Kitchen.make(edit self, gesture: Gesture) {
  // The player can't touch the mop, and touches the dirt only by slopping a bucket.
  claim identical(self, Kitchen { ..old self, hand: @hand, furniture: @furniture, mess: @mess })
  claim @mess.strands == old @mess.strands and @mess.silt == old @mess.silt
  claim @mess.spilled == old @mess.spilled
  claim never uses Mess.slosh except [Hand.carry]

  // That takes a press while the bucket that was last let go is still on its way.
  claim if gesture is :press(_) | :toggle(_) and old @hand.grip?.left_at is not none {
    (old @hand).slops_only_its_own(old @furniture, old @mess, @mess)
  } else {
    identical(@mess, old @mess)
  }

  @hand.make(gesture, edit @furniture, edit @mess, @mop.walker.at)
}

// Says how many ticks the hand has had for the moves that the next tick will see.
pub fn Kitchen.time_hand(edit self, lapse: F32) {
  claim identical(self, Kitchen { ..old self, hand: @hand })

  @hand.set_lapse(lapse)
}

// This is part of every step, and can also be done while the clock is stopped.
pub fn Kitchen.carry(edit self) { @hand.carry(edit @furniture, edit @mess, @mop.walker.at) }

pub fn Kitchen.step(edit self) {
  claim Kitchen.rest_buckets.calls.size == if @ticks % ticks_per_settling == 0 { 1 } else { 0 }

  // In a job, she judges the floor as it is at the end of each second's last tick, and at no other.
  claim @ticks == old @ticks + 1
  claim if old @verdict is none and @terms is some(terms) {
    if @ticks % 60 == 0 { @is_judged(terms) } else { @verdict is none }
  }

  // The mop takes one step, among the furniture as the hand has just left it.
  claim Mop.step.calls.size == 1
  claim every Mop.step(stepped, _, seen) returned _ {
    identical(stepped, @mop) and identical(seen, @furniture)
  }

  // Each of these changes is made only by the one function whose claims say where it lands.
  claim never uses Mess.spill except [Jar.step]
  claim never uses Mess.foul
  claim never uses Mess.touch except [Strand.wipe]
  claim never uses Strand.wipe except [Mop.step]
  claim never uses Mess.rinse except [Mop.step]
  claim never uses Mess.dampen except [Mop.step]
  claim never uses Mess.slosh except [Hand.carry]
  claim never uses Mess.settle except [Kitchen.rest_buckets]
  claim never uses Mess.top_up except [Kitchen.rest_buckets]
  claim never uses Mess.flow except [puddles.step]
  claim never uses Mess.evaporate except [puddles.step]

  @ticks += 1
  @carry()
  if @cat.step(edit @whims) { @jars[Int(@cat.prey)].knock(@cat.aim) }
  for edit jar in @jars { jar.step(edit @mess, @furniture, edit @splatter) }
  @mop.step(edit @mess, @furniture)
  puddles.step(edit @mess, @ticks)
  if @ticks % ticks_per_settling == 0 { @rest_buckets() }
  if @ticks % ticks_per_second == 0 { @count_tiles() }
}

spec fn Kitchen.is_judged(self, terms: Terms) -> Bool {
  grime = range_list(0, patches.count).map(patch => survey.grime_on(@mess, patch))
  is_count_of(@score.is_clean, grime) and is_just(@verdict, terms, @ticks / 60, @score.is_clean)
}

fn Kitchen.count_tiles(edit self) {
  claim identical(self, Kitchen { ..old self, score: @score, verdict: @verdict })
  claim if old @verdict is none and @terms is some(terms) { @is_judged(terms) }

  @score.recount(survey.grime_by_patch(@mess))
  if @verdict is none and @terms is some(terms) {
    @verdict = judge(terms, @seconds(), @score.is_clean)
  }
}

fn Kitchen.rest_buckets(edit self) {
  claim @mess.floor == old @mess.floor and @mess.strands == old @mess.strands
  claim every bucket in 0..bucket_count { has_rested(old @mess, @mess, bucket) }

  for bucket in 0..bucket_count {
    invariant every done in 0..bucket { has_rested(old @mess, @mess, done) }
    invariant every k in bucket..bucket_count {
      @mess.buckets[k] == (old @mess).buckets[k] and @mess.silt[k] == (old @mess).silt[k]
    }

    @mess.settle(bucket)
    @mess.top_up(bucket, refill)
  }
}

// A hundredth of the dirt in its water has become its own silt, and it has filled toward the brim.
spec fn has_rested(before: Mess, now: Mess, bucket: BucketId) -> Bool {
  (was, rested) = (before.buckets[bucket], now.buckets[bucket])
  rested.water == max(was.water, min(was.water + refill, bucket_capacity)) and every kind: Dirt {
    sunk = was.dirt(kind) / 100
    rested.dirt(kind) == was.dirt(kind) - sunk
      and now.silt[bucket].dirt(kind) == before.silt[bucket].dirt(kind) + sunk
  }
}
