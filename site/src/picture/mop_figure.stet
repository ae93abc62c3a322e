// How the mop looks. Each strand is colored by what it holds.
import math { pi }
import shading { Rgb, Vec2, sin, smoothstep, srgb, vec2, white }
import ../rules/mess { Mess, strand_count }
import ../world/mop { Mop }
import ./light { Light }
import ./magic { gold, violet }
import ./shapes { cone, disc, oval, rod }
import ./sketch { Sketch, above }
import ./stains

const cotton: Rgb = srgb(0xfff8e6)
const ash_wood: Rgb = srgb(0xa86a34)
const brass: Rgb = srgb(0xe8b545)

const handle_length: F32 = 58

pub fn add(edit sketch: Sketch, mop: Mop, mess: Mess, light: Light) {
  add_shadow(edit sketch, mop, light)
  for k in 0..strand_count {
    // Taking them out of turn tangles them, where taking them in order would lay out a fan.
    strand = mop.strands[k * 23 % strand_count]
    color = stains.soaked(cotton, mess.strands[strand.id])
    sketch.add_curve(strand.joints.map(joint => lifted(joint, mop)), 1.05, color, finish: :yarn)
  }

  foot = lifted(mop.head.at, mop)
  top = above(foot + mop.lean, handle_length)
  add_handle(edit sketch, foot, top)
  add_ribbon(edit sketch, foot.mix(top, 0.8), mop)
}

// The strands rise toward the handle. In the air they hang down from it, and in a bucket they're
// squashed to fit its mouth.
fn lifted(joint: Vec2, mop: Mop) -> Vec2 {
  outward = joint - mop.head.at
  rise = smoothstep(10, 0, outward.length()) * 3 - outward.length() * sin(mop.dunk * pi) * 0.8
  above(mop.head.at + outward * vec2(1, 1 - mop.dunk * 0.35), mop.height() + rise)
}

fn add_shadow(edit sketch: Sketch, mop: Mop, light: Light) {
  tip = mop.head.at + mop.lean + vec2(light.slant, 1) * 40
  sketch.add_shadow(rod(mop.head.at, tip, 1.4, white).blurred(1.5).faded(0.6))
  for strand in mop.strands {
    for joint in 4..strand.joints.size by 4 {
      (from, to) = (strand.joints[joint - 4], strand.joints[joint])
      sketch.add_shadow(rod(above(from, -1.2), above(to, -1.2), 2.4, white).blurred(1.8))
    }
  }
}

fn add_handle(edit sketch: Sketch, foot: Vec2, top: Vec2) {
  sketch.add(oval(foot, vec2(4.8, 3.8), brass, finish: :domed))
  sketch.add(rod(foot.mix(top, 0.1), top, 1.5, ash_wood))
  sketch.add(cone(foot, foot.mix(top, 0.16), 3.6, 1.8, brass))
  sketch.add(disc(top, 2.7, brass, finish: :domed))
  sketch.add_glow(disc(top, 3, gold).blurred(7).faded(0.7))
}

// Its two tails stream out behind the mop as it leans.
fn add_ribbon(edit sketch: Sketch, knot: Vec2, mop: Mop) {
  for side in [F32(-1), 1] {
    stream = (vec2(side * 3, 8) - mop.lean).normalize_or_zero()
    tail = List.filled_by(8, k => {
      flutter = sin(F32(k) * 0.9 - mop.head.angle * 7 + side) * F32(k) * 0.25
      knot + stream * (F32(k) * 2) + stream.perpendicular() * (flutter - side * F32(k) * 0.2)
    })

    sketch.add_curve(tail, 0.7, violet, finish: :flat)
    sketch.add(
      oval(knot + vec2(side * 3, -1), vec2(3.2, 1.8), violet, finish: :domed).turned(side * -0.4)
    )
  }
}
