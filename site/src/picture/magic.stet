// The signs of the enchantment. They keep no state, since the time says where each spark is.
import math { pi }
import shading { Rgb, Vec2, direction, fract, random, sin, srgb, vec2, white }
import ../rules/patches
import ../rules/tiles
import ../world/clock { ticks_per_second }
import ../world/kitchen { Kitchen }
import ../world/mop { Mop }
import ./shapes { disc, oval }
import ./sketch { Sketch, above }

pub const gold: Rgb = srgb(0xffd98a)
pub const violet: Rgb = srgb(0x8a4fd8)

// Brackets the patch that the mop has picked.
pub fn add_goal(edit sketch: Sketch, mop: Mop, time: F32) {
  if mop.chore is not :seeking_dirt { return }
  (center, size) = (patches.center(mop.walker.goal()), 6.5 + sin(time * 8) * 0.7)
  for corner in [vec2(-1, -1), vec2(1, -1), vec2(1, 1), vec2(-1, 1)] {
    bracket = [vec2(1, 0.5), vec2(1, 1), vec2(0.5, 1)].map(point => center + point * corner * size)
    sketch.add_curve(bracket, 1.3, white * 1.2, finish: :flat)
    sketch.add_curve(bracket, 0.7, violet, finish: :flat)
  }
}

// Sparks rise from the mop and from a jar that's floating home, and a tile twinkles as it comes
// clean.
pub fn add_sparks(edit sketch: Sketch, kitchen: Kitchen, time: F32) {
  mop = kitchen.mop
  add_spiral(edit sketch, above(mop.head.at, mop.height()), above(mop.lean, 64), time)
  for jar in kitchen.jars {
    if jar.stage is :returning {
      add_spiral(edit sketch, above(jar.at, jar.height + 8), vec2(0, 24), time)
    }
  }

  age = F32(kitchen.ticks % ticks_per_second) / ticks_per_second
  for tile in kitchen.score.just_cleaned {
    add_star(edit sketch, tiles.center(tile) + vec2(-3, 2), sin(age * pi) * 8)
    add_star(edit sketch, tiles.center(tile) + vec2(7, -7), sin(age * age * pi) * 4.5)
  }
}

fn add_spiral(edit sketch: Sketch, from: Vec2, along: Vec2, time: F32) {
  for k in 0..10 {
    age = fract(time * 0.4 + F32(k) / 10)
    around = direction(F32(k) * 2.4 + age * 8) * vec2(1, 0.4) * (15 - age * 10)
    add_star(edit sketch, from + along * age + around, sin(age * pi) * (1.2 + random(k) * 1.6))
  }
}

fn add_star(edit sketch: Sketch, at: Vec2, size: F32) {
  if size < 0.3 { return }
  for half in [vec2(size, size * 0.18), vec2(size * 0.18, size)] {
    sketch.add(oval(at, half * 1.25, gold * 0.9))
    sketch.add_glow(oval(at, half, white))
  }

  sketch.add_glow(disc(at, size * 0.6, gold).blurred(size).faded(0.4))
}
