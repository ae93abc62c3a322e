// The mop's routine: go to the dirtiest patch, scrub it, and every so often rinse.
import math { pi, tau }
import shading { Vec2, direction, mix, modulo, saturate, sin, smoothstep }
import ../rules/mess { BucketId, Mess, changed_only_at, strand_count }
import ../rules/patches { Patch }
import ../rules/rinsing
import ../rules/routes
import ../rules/wash { Dirt }
import ./clock { tick_seconds }
import ./furniture { Furniture }
import ./strands { Head, Strand }
import ./survey
import ./walker { Walker }

// The water that a strand holds after a rinse.
pub const soak = 700_000

// A strand that holds much less than `parched` moves no dirt. `dew` lasts it most of a minute.
const parched = 20_000
const dew = 200_000

const scrubs_per_rinse = 2
const scrub_ticks = 96

// A rinse is a hop in, a swish, and a hop out. The water changes hands in the middle of the swish.
const hop_ticks = 20
const swish_ticks = 44

pub type Chore = seeking_dirt | scrubbing | seeking_bucket | rinsing(BucketId) | climbing_out

// The head loops around the walker, `swing` cells from it. `turn` is 1 while it loops clockwise,
// and -1 while it loops the other way. `lean` is how far the handle's top is from being over its
// foot. `dunk` goes from 0 on the floor to 1 in the bucket that's at `dunk_at`.
pub type Mop {
  pub readonly head: Head,
  pub readonly strands: List<Strand>,
  pub readonly walker: Walker,
  pub readonly chore: Chore = :scrubbing,
  pub readonly lean: Vec2 = Vec2.zero(),
  pub readonly dunk: F32 = 0,
  dunk_at: Vec2,
  chore_ticks: Size = 0,
  scrubs_since_rinse: Size = 0,
  swing: F32 = 0,
  swing_angle: F32 = 0,
  turn: F32 = 1,
}
  // Each strand has its own place in the books.
  claim @strands.size == strand_count and every k, strand in @strands { strand.id == k }
  claim 0 <= @dunk <= 1
  claim if @chore is :scrubbing { @walker.has_arrived() }

pub fn Mop.new(at: Vec2) -> Mop {
  head = Head { at }
  Mop { head, strands: strands.around(head), walker: Walker(at), dunk_at: at }
}

// How far the head is off the floor.
pub fn Mop.height(self) -> F32 { @dunk * furniture.water_height + sin(@dunk * pi) * 18 }

// Whether it's due for a rinse, and has no way to any bucket.
pub fn Mop.lacks_bucket(self, furniture: Furniture) -> Bool {
  @scrubs_since_rinse >= scrubs_per_rinse and @route_to_bucket(furniture) is none
}

pub fn Mop.step(edit self, edit mess: Mess, furniture: Furniture) {
  claim mess.spilled == old mess.spilled and mess.silt == old mess.silt

  // From the start of its hop into a bucket until it lands again, it leaves the floor alone.
  claim if @chore is :rinsing(_) or @dunk > 0 { mess.floor == old mess.floor }

  // It changes no bucket but the one that it's rinsing in, and only if that's still where it
  // jumped. It then ends the tick no cleaner than that bucket's water.
  claim if mess.buckets != old mess.buckets {
    @chore is :rinsing(bucket)
      and furniture.has_bucket_at(bucket, @dunk_at)
      and changed_only_at(old mess.buckets, mess.buckets, [bucket])
      and every strand in mess.strands {
        every kind: Dirt { rinsing.is_as_dirty(strand, mess.buckets[bucket], kind) }
      }
  }

  // Any dry strand would meet that, so they also come out wet, if there was a drop for each.
  claim if mess.buckets != old mess.buckets and @chore is :rinsing(bucket) {
    (old mess).buckets[bucket].water <= strand_count
      or every strand in mess.strands { strand.water > 0 }
  }

  // It gains water from nowhere only when it has just found no way to any bucket.
  claim before Mess.dampen(_, _) { last Mop.route_to_bucket(_, _) returned none }

  // Whenever it sets out for dirt, or finds its way there blocked, it picks the dirtiest patch.
  spec was = old self
  spec had_clear_way = was.chore is :seeking_dirt and not was.walker.is_blocked(furniture.is_open)
  claim if @chore is :seeking_dirt and not had_clear_way {
    is_dirtiest_in_reach(@walker.goal(), was.walker.patch(), old mess, furniture)
  }

  // It keeps to that choice, and scrubs only once it's there.
  claim if @chore is :seeking_dirt and had_clear_way { @walker.goal() == was.walker.goal() }
  claim if @chore is :scrubbing {
    was.chore is :seeking_dirt | :scrubbing and @walker.patch() == was.walker.goal()
  }

  @work(edit mess, furniture)
  @walker.step(furniture.is_open)
  @move_head(furniture)
  @drag_strands(edit mess, furniture)
}

// ## Deciding

// This goes by the dirt that's on the floor's cells, and by where the furniture stands.
spec fn is_dirtiest_in_reach(goal: Patch, start: Patch, mess: Mess, furniture: Furniture) -> Bool {
  routes.can_reach(goal, start, furniture.is_open) and every other: Patch {
    if routes.can_reach(other, start, furniture.is_open) {
      survey.grime_on(mess, other) <= survey.grime_on(mess, goal)
    }
  }
}

fn Mop.work(edit self, edit mess: Mess, furniture: Furniture) {
  @chore_ticks += 1
  is_blocked = @walker.is_blocked(furniture.is_open)
  bucket_ahead = furniture.bucket_beside(@walker.goal())
  match @chore {
    :seeking_dirt if is_blocked => @seek_dirt(mess, furniture)
    :seeking_dirt if @walker.has_arrived() => @begin(:scrubbing)
    :scrubbing if @chore_ticks == scrub_ticks => {
      @scrubs_since_rinse += 1
      @choose_chore(edit mess, furniture)
    }
    :seeking_bucket if is_blocked or bucket_ahead is none => @choose_chore(edit mess, furniture)
    :seeking_bucket if @walker.has_arrived() and bucket_ahead is some(bucket) => {
      @dunk_at = furniture.place_of(bucket)
      @begin(:rinsing(bucket))
    }
    :rinsing(bucket) => @swish(edit mess, furniture, bucket)
    :climbing_out if @dunk == 0 => @choose_chore(edit mess, furniture)
    else => {}
  }
}

fn Mop.begin(edit self, chore: Chore) {
  proved require if chore is :scrubbing { @walker.has_arrived() }

  (@chore, @chore_ticks) = (chore, 0)
}

// A mop that can't get to a bucket carries on with dirty strands, which its spell keeps damp.
fn Mop.choose_chore(edit self, edit mess: Mess, furniture: Furniture) {
  if @scrubs_since_rinse < scrubs_per_rinse { return @seek_dirt(mess, furniture) }
  route = @route_to_bucket(furniture) else {
    @seek_dirt(mess, furniture)
    if mess.strands.sum(strand => strand.water) < parched * strand_count { mess.dampen(dew) }
    return
  }

  @begin(:seeking_bucket)
  @walker.set_out(route)
}

fn Mop.seek_dirt(edit self, mess: Mess, furniture: Furniture) {
  claim is_dirtiest_in_reach(@walker.goal(), old @walker.patch(), mess, furniture)

  @begin(:seeking_dirt)
  @walker.set_out(routes.to_best(@walker.patch(), furniture.is_open, survey.grime_by_patch(mess)))
}

// It takes the nearest bucket, however foul the water is. That goes by the straight line and any
// detour, and not by a route's count of patches, since the walker cuts corners.
fn Mop.route_to_bucket(self, furniture: Furniture) -> List<Patch>? {
  beside = List.filled_by(patches.count, patch => furniture.bucket_beside(patch))
  trips = furniture.pieces.filter_map(piece => {
    bucket = try piece.bucket()
    worth = beside.map(found => if found == bucket { 1 } else { 0 })
    route = routes.to_best(@walker.patch(), furniture.is_open, worth)
    if beside[route[route.size - 1]] != bucket { return none }
    some(((piece.at - @walker.at).length() + @walker.detour(route, furniture.is_open), route))
  })

  (_, shortest) = try trips.min_by(((length, _)) => length)
  shortest
}

fn Mop.swish(edit self, edit mess: Mess, furniture: Furniture, bucket: BucketId) {
  is_snatched_away = furniture.place_of(bucket) != @dunk_at
  if is_snatched_away or @chore_ticks == hop_ticks + swish_ticks {
    @begin(:climbing_out)
  } else if @chore_ticks == hop_ticks + swish_ticks / 2 {
    mess.rinse(bucket, soak)
    @scrubs_since_rinse = 0
  }
}

// ## Moving

fn Mop.move_head(edit self, furniture: Furniture) {
  claim if @chore is :rinsing(_) { @dunk > 0 }

  @turn = mix(@turn, if @scrubs_since_rinse % 2 == 0 { 1 } else { -1 }, 0.05)
  @swing = mix(@swing, if @chore is :scrubbing { 4 + F32(@chore_ticks) / 8 } else { 9 }, 0.08)
  @swing_angle = modulo(@swing_angle + @turn * 8 * tick_seconds, tau)
  @dunk = saturate(@dunk + (if @chore is :rinsing(_) { 1 } else { -1 }) / F32(hop_ticks))

  on_floor = furniture.push_out(@walker.eased + direction(@swing_angle) * @swing, 4)
  @head = Head {
    at: on_floor.mix(@dunk_at, smoothstep(0, 1, @dunk)),
    angle: modulo(@head.angle + @turn * (1.8 + @dunk * 3) * tick_seconds, tau),
    curl: @turn * 0.5,
    spread: 1 - @dunk * 0.45,
  }

  @lean = @lean.mix((@walker.at - on_floor) * (1.5 - @dunk), 0.2)
}

fn Mop.drag_strands(edit self, edit mess: Mess, furniture: Furniture) {
  claim identical(self, Mop { ..old self, strands: @strands })
  claim mess.buckets == old mess.buckets
  claim if @dunk > 0 { identical(mess, old mess) }

  for edit strand in @strands {
    strand.follow(@head)
    if @dunk > 0 { continue }
    strand.avoid(furniture)
    strand.wipe(edit mess)
  }
}
