// How the cat looks. Her parts are placed from her feet, with x the way that she's facing.
import math { pi }
import shading { Rgb, Vec2, cos, direction, mix, sin, smoothstep, srgb, vec2 }
import ../world/cat { Cat }
import ./shapes { cone, disc, oval, rod }
import ./sketch { Sketch }

const ginger: Rgb = srgb(0xee9440)
const stripe: Rgb = srgb(0xb85e22)
const bib: Rgb = srgb(0xfff1dc)
const pink: Rgb = srgb(0xe88a8a)
const ink: Rgb = srgb(0x33261f)

const counter_y: F32 = -41

pub fn add(edit sketch: Sketch, cat: Cat, time: F32) {
  sketch.add(oval(place(cat, 0, 0), vec2(15, 2), ink).blurred(1.5).faded(0.3))
  add_tail(edit sketch, cat, time)
  add_legs(edit sketch, cat)
  add_body(edit sketch, cat, time)
  add_head(edit sketch, cat, place(cat, mix(8, 11, cat.rise), mix(5.5, 18, cat.rise)))
}

// How far her paw is stretched toward her prey, from 0 to 1.
pub fn paw_stretch(cat: Cat) -> F32 {
  match cat.mood {
    :teasing => 0.5 - cos(cat.seconds * 6.3) * 0.5
    :admiring => smoothstep(0.6, 0.2, cat.seconds)
    else => 0
  }
}

fn place(cat: Cat, forward: F32, up: F32) -> Vec2 {
  vec2(cat.x + forward * cat.facing, counter_y - up)
}

fn back_height(cat: Cat) -> F32 { mix(5.5, 11.5, cat.rise) }

fn add_tail(edit sketch: Sketch, cat: Cat, time: F32) {
  var at = place(cat, -10, back_height(cat))
  for k in 0..10 {
    curl = sin(time * 2 - F32(k) * 0.4) * F32(k) * 0.09
    angle = mix(-1 + F32(k) * 0.17, 0.5 + F32(k) * 0.13, cat.rise) + curl * mix(0.4, 1, cat.rise)
    next = at - direction(angle) * vec2(cat.facing, 1) * 1.8
    sketch.add(rod(at, next, 1.6, if k % 3 == 0 { stripe } else { ginger }, finish: :flat))
    at = next
  }
}

fn add_legs(edit sketch: Sketch, cat: Cat) {
  stride: F32 = if cat.mood is :prowling { cat.rise } else { 0 }
  for k, hip in [F32(-5.5), 5, -8, 7.5] {
    phase = cat.x * 0.3 * cat.facing + F32((k + 1) / 2) * pi
    planted = place(cat, hip + sin(phase) * stride * 3, 1.2 + max(cos(phase), 0) * stride * 1.6)
    paw = if k == 3 { planted.mix(place(cat, 15.5, 8), paw_stretch(cat)) } else { planted }
    fur = if k < 2 { stripe } else { ginger * 0.85 }
    sketch.add(rod(place(cat, hip, back_height(cat)), paw, 1.7, fur, finish: :flat))
    sketch.add(oval(paw, vec2(2.2, 1.7), bib))
  }
}

fn add_body(edit sketch: Sketch, cat: Cat, time: F32) {
  girth = mix(6.4 + sin(time * 1.8) * 0.35, 5.4, cat.rise)
  sketch.add(oval(place(cat, 0, back_height(cat)), vec2(12, girth), ginger, finish: :domed))
  for forward in [F32(-7), -3.5, 0, 3.5] {
    top = back_height(cat) + girth * (1 - forward * forward / 270)
    sketch.add(
      cone(
        place(cat, forward, top),
        place(cat, forward - 0.6, top - 6),
        1.1,
        0.2,
        stripe,
        finish: :flat,
      )
    )
  }
}

fn add_head(edit sketch: Sketch, cat: Cat, head: Vec2) {
  for side in [F32(-1), 1] {
    (root, tip) = (head + vec2(side * 3, -2.5), head + vec2(side * 5, -8.6))
    sketch.add(cone(root, tip, 2.9, 0.2, stripe, finish: :flat))
    sketch.add(cone(root, root.mix(tip, 0.8), 1.7, 0.1, pink, finish: :flat))
  }

  sketch.add(oval(head, vec2(6.4, 5.3), ginger * 1.1, finish: :domed))
  sketch.add(oval(head + vec2(cat.facing * 0.6, 2.4), vec2(3.2, 2.2), bib))
  nose = head + vec2(cat.facing * 0.6, 1.2)
  sketch.add(disc(nose, 0.8, pink))
  for side in [F32(-1), 1] {
    sketch.add(
      oval(nose + vec2(side * 2.6, -2), vec2(1.3, 0.35).mix(vec2(0.9, 1.2), cat.rise), ink)
    )
    for droop in [F32(-0.4), 1.8] {
      sketch.add(
        rod(nose + vec2(side * 3, 0.8), nose + vec2(side * 9, droop), 0.16, bib, finish: :flat)
      )
    }
  }
}
