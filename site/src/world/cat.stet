// The cat, who lives on the counter and is the cause of all the trouble.
import random { Rng }
import shading { Vec2, mix, sign, vec2 }
import ../rules/tiles
import ../rules/wash { Dirt }
import ./clock { tick_seconds }
import ./jars

const cells_per_second: F32 = 34
const paw_reach: F32 = 20
const nap_seconds: F32 = 20
const teasing_seconds: F32 = 3.5

pub type Mood = napping | prowling | teasing | admiring

pub data Prank { prey: Dirt, aim: Vec2 }

pub fn Prank.new(prey: Dirt, x: F32, y: F32) -> Prank { Prank { prey, aim: vec2(x, y) } }

// She means to knock the jar of `prey` to `aim`, and the last of those `waiting` is next. `facing`
// is 1 for right and -1 for left, and `rise` goes from 0 when she's curled up to 1 when she's on
// her feet. If she has a `plan`, it holds the pranks that are still to come.
pub data Cat {
  x: F32 = 200,
  facing: F32 = -1,
  rise: F32 = 1,
  mood: Mood = :prowling,
  seconds: F32 = 0,
  prey: Dirt = :jam,
  waiting: List<Dirt> = [:yellow_paint, :blue_paint, :soot],
  aim: Vec2 = vec2(110, 90),
  plan: List<Prank>? = none,
}

pub fn Cat.new(plan: List<Prank>?) -> Cat {
  var cat = Cat { plan }
  if plan is not none { cat.follow_plan() }
  cat
}

// Returns true at the moment when she swats her prey.
pub fn Cat.step(edit self, edit rng: Rng) -> Bool {
  @seconds += tick_seconds
  @rise = mix(@rise, if @mood is :napping { 0 } else { 1 }, 0.06)
  match @mood {
    :napping if @seconds > nap_seconds => {
      if @plan is none { @choose_prey(edit rng) } else { @follow_plan() }
    }
    :prowling => @prowl()
    :teasing if @seconds > teasing_seconds => {
      @begin(:admiring)
      return true
    }
    :admiring if @seconds > 4 => @begin(:napping)
    else => {}
  }

  false
}

fn Cat.begin(edit self, mood: Mood) { (@mood, @seconds) = (mood, 0) }

// She takes the jars in shuffled rounds, so that no color is missing for long.
fn Cat.choose_prey(edit self, edit rng: Rng) {
  if @waiting.is_empty() { @waiting = rng.sample(Dirt.all, Dirt.all.size) }
  @prey = @waiting.pop() else panic("a jar is always waiting")
  (across, down) = rng.float32_pair()
  @aim = tiles.keep_inside(vec2(jars.home(@prey).x + across * 220 - 120, 35 + down * 135), 35)
  @begin(:prowling)
}

// When it's done, she sleeps on.
fn Cat.follow_plan(edit self) {
  if edit @plan is some(pranks) and not pranks.is_empty() {
    prank = pranks.remove(0)
    (@prey, @aim) = (prank.prey, prank.aim)
    @begin(:prowling)
  } else {
    @begin(:napping)
  }
}

fn Cat.prowl(edit self) {
  gap = jars.home(@prey).x - @x
  @facing = sign(gap)
  @x += @facing * @rise * cells_per_second * tick_seconds
  if gap.abs() <= paw_reach { @begin(:teasing) }
}
