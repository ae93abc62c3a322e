// How the jars look.
import math { pi }
import shading { Rgb, Vec2, direction, srgb, vec2, white }
import ../rules/wash { Dirt }
import ../world/jars { Jar }
import ./shapes { box, disc, rod }
import ./sketch { Sketch, above }
import ./stains

const glass: Rgb = srgb(0xd8eef0)
const tin: Rgb = srgb(0xb9c2cc)
const paper: Rgb = srgb(0xfff6dc)

// `tilt` is how far the cat has tipped it.
pub fn add(edit sketch: Sketch, jar: Jar, tilt: F32) {
  sketch.add_round_shadow(jar.at, 6)
  (center, angle) = (above(jar.at, jar.height + 7) + vec2(tilt * 7, 0), jar.angle + tilt)
  (up, right) = (direction(angle - pi / 2), direction(angle))
  (color, full) = (stains.color_of(jar.kind), fullness(jar))

  sketch.add(
    box(center, vec2(6, 7.5), glass, finish: :domed, corner: 2.6).turned(angle).faded(0.85)
  )
  contents = box(
    center - up * (5.4 - full * 5),
    vec2(5.1, 1.2 + full * 5),
    color,
    finish: :domed,
    corner: 1.2,
  )
  sketch.add(contents.turned(angle))
  sketch.add(box(center + up * 7.6, vec2(5.2, 1.2), tin, finish: :domed).turned(angle))
  sketch.add(box(center - up, vec2(3.2, 2.6), paper).turned(angle))
  sketch.add(disc(center - up, 1.4, color))
  sketch.add(
    rod(center + right * 4.2 + up * 5, center + right * 4.2, 0.5, white, finish: :flat).faded(0.6)
  )
}

fn fullness(jar: Jar) -> F32 {
  match jar.stage {
    :shelved => jar.progress()
    :falling => 1
    :rolling => (1 - jar.progress()) * 0.6
    :returning => 0
  }
}

// Warns where a jar is about to land.
pub fn add_target(edit sketch: Sketch, kind: Dirt, at: Vec2, time: F32) {
  sketch.add_dashed_ring(at, 19, white * 1.2, 1.7, time)
  sketch.add_dashed_ring(at, 19, stains.color_of(kind), 1, time)
}
