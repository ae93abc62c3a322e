// The jars on the counter, one for each kind of dirt. One that's knocked off splashes, rolls until
// it's empty, and floats home to fill itself again.
import math { tau }
import random { Rng }
import shading { Vec2, direction, mix, smoothstep, vec2 }
import ../rules/mess { Mess }
import ../rules/wash { Dirt, Wash }
import ./clock { tick_seconds }
import ./furniture { Furniture }
import ./puddles

pub const counter_height: F32 = 31
const radius: F32 = 5
const splash_ticks = 14

pub table Stage | ticks: Int {
  shelved       | 120
  falling       | 60
  rolling       | 130
  returning     | 130
}

// `mark` is where it lands, and later where it stopped rolling.
pub data Jar {
  kind: Dirt,
  at: Vec2,
  height: F32 = counter_height,
  angle: F32 = 0,
  velocity: Vec2 = Vec2.zero(),
  mark: Vec2 = Vec2.zero(),
  stage: Stage = :shelved,
  ticks: Int = Stage.shelved.ticks,
}

pub table home(kind: Dirt) -> Vec2 {
  :soot         => vec2(82, -7)
  :jam          => vec2(146, -7)
  :yellow_paint => vec2(262, -7)
  :blue_paint   => vec2(326, -7)
}

table water_in(kind: Dirt) -> Size {
  :soot => 0
  :jam  => 3500
  else  => 7000
}

pub fn Jar.new(kind: Dirt) -> Jar { Jar { kind, at: home(kind) } }

// How far it is through its stage, from 0 to 1.
pub fn Jar.progress(self) -> F32 { F32(@ticks) / F32(@stage.ticks) }

pub fn Jar.knock(edit self, toward: Vec2) {
  if @stage is not :shelved { return }
  (@mark, @velocity) = (toward, (toward - @at).normalize_or_zero() * 70)
  @begin(:falling)
}

fn Jar.begin(edit self, stage: Stage) { (@stage, @ticks) = (stage, 0) }

pub fn Jar.step(edit self, edit mess: Mess, furniture: Furniture, edit rng: Rng) {
  // It adds only its own kind of dirt, and only to the floor.
  claim mess.differs_only_on_floor(old mess)
  claim every kind: Dirt {
    added = mess.spilled.dirt(kind) - old mess.spilled.dirt(kind)
    if kind == old @kind { added >= 0 } else { added == 0 }
  }

  @ticks = min(@ticks + 1, @stage.ticks)
  match @stage {
    :shelved => {}
    :falling => @fall(furniture)
    :rolling => {
      if @ticks <= splash_ticks { @splash(edit mess, edit rng) }
      @dribble(edit mess, edit rng)
      @roll(furniture)
    }
    :returning => @float_home()
  }
}

fn Jar.fall(edit self, furniture: Furniture) {
  progress = @progress()
  @mark = furniture.push_out(@mark, radius)
  @at = home(@kind).mix(@mark, progress)
  @height = (1 - progress) * (counter_height + progress * 190)
  @angle = progress * tau * 1.25
  if progress == 1 { @begin(:rolling) }
}

// A jar is narrower at one end, so it rolls in a curve.
fn Jar.roll(edit self, furniture: Furniture) {
  turn: F32 = if @mark.x < home(@kind).x { 0.02 } else { -0.02 }
  @velocity = @velocity.rotate(direction(turn)) * 0.984
  @angle += turn

  unhindered = @at + @velocity * tick_seconds
  @at = furniture.push_out(unhindered, radius)
  bounce = (@at - unhindered).normalize_or_zero()
  @velocity -= bounce * (1.6 * min(@velocity.dot(bounce), 0))
  if @progress() == 1 {
    @mark = @at
    @begin(:returning)
  }
}

fn Jar.float_home(edit self) {
  eased = smoothstep(0, 1, @progress())
  @at = @mark.mix(home(@kind), eased)
  @height = eased * (counter_height + (1 - eased) * 110)
  @angle = mix(@angle, tau, 0.06)
  if @progress() == 1 { self = Jar { ..Jar(@kind), ticks: 0 } }
}

// The splash grows for a few ticks, throwing smaller drops farther out along the same rays.
fn Jar.splash(self, edit mess: Mess, edit rng: Rng) {
  outward = F32(@ticks) / splash_ticks
  for ray in 0..9 {
    (size, stray) = rng.float32_pair()
    length = 10 + F32(ray * ray % 7) * 3 + F32(ray)
    center = @mark + direction(@mark.x + F32(ray) * 2.4 + stray * 0.15) * (3 + length * outward)
    @pour(edit mess, center, 0.8 + size * 1.4 + (1 - outward).powi(2) * 5, edit rng)
  }
}

fn Jar.dribble(self, edit mess: Mess, edit rng: Rng) {
  if @ticks % 3 != 0 { return }
  @pour(edit mess, @at, 1.5 + F32(rng.float()) * (3.5 - @progress() * 2), edit rng)
}

// Soot is a powder, so it scatters where a liquid would hold together.
fn Jar.pour(self, edit mess: Mess, center: Vec2, size: F32, edit rng: Rng) {
  (x, y) = if @kind is :soot { rng.normal32_pair() } else { (0, 0) }
  depth = Wash.by_kind(water_in(@kind), kind => if kind == @kind { 15_000 } else { 0 })
  puddles.pour(
    edit mess,
    center + vec2(x, y) * 3.5,
    if @kind is :soot { size * 0.85 } else { size },
    depth,
  )
}
