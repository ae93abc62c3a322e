// How the cook looks. She stands by the counter, where she hides no tile. Her parts ignore the
// room's light, so that her face can be read at night.
import math { pi, tau }
import shading { Rgb, Vec2, direction, sin, srgb, vec2 }
import ../rules/inspection { Stars, Verdict }
import ./shapes { Shape, box, cone, disc, oval, rod }
import ./sketch { Sketch }

pub const feet: Vec2 = vec2(236, -2)

const linen: Rgb = srgb(0xf4f0e6)
const dress: Rgb = srgb(0x8c3b5c)
const skin: Rgb = srgb(0xf2c29c)
const flushed: Rgb = srgb(0xee6a58)
const hair: Rgb = srgb(0x77706c)
const ink: Rgb = srgb(0x33261f)
const spoon: Rgb = srgb(0xb9803f)
const gold: Rgb = srgb(0xf5b50a)
const unearned: Rgb = srgb(0xc9c4ba)

pub fn add(edit sketch: Sketch, verdict: Verdict, time: F32) {
  is_pleased = verdict.is_pleased()
  parts = body() + arms(is_pleased, time) + head(feet + vec2(0, -58), is_pleased)
  for part in parts + bubble(feet + vec2(62, -70), verdict.stars) { sketch.add(part.unlit()) }
}

fn body() -> List<Shape> {
  [
    oval(feet + vec2(-6, -1), vec2(5, 2.4), ink),
    oval(feet + vec2(6, -1), vec2(5, 2.4), ink),
    cone(feet + vec2(0, -3), feet + vec2(0, -32), 18, 12, dress),
    oval(feet + vec2(0, -38), vec2(13.5, 12), dress, finish: :domed),
    cone(feet + vec2(0, -7), feet + vec2(0, -45), 12, 6, linen),
    box(feet + vec2(0, -30), vec2(12.5, 1.3), linen * 0.8),
    box(feet + vec2(0, -18), vec2(4.5, 3.5), linen * 0.75, corner: 1.5),
  ]
}

// When she's pleased she waves her spoon, and when she's cross her hands are on her hips.
fn arms(is_pleased: Bool, time: F32) -> List<Shape> {
  var parts = List<Shape>()
  for side in [F32(-1), 1] {
    elbow = feet + vec2(side * 22, if is_pleased { -46 } else { -37 })
    hand = if is_pleased {
      elbow + vec2(side * 3 + sin(time * 5) * 2, -12)
    } else {
      feet + vec2(side * 13, -28)
    }

    if is_pleased and side < 0 {
      parts.push(rod(hand + vec2(1, 5), hand + vec2(-2, -13), 0.9, spoon))
      parts.push(oval(hand + vec2(-2.5, -16), vec2(3, 4.4), spoon, finish: :domed))
    }

    parts.push(rod(elbow, hand, 2.7, skin))
    parts.push(rod(feet + vec2(side * 11, -44), elbow, 3.8, dress))
    parts.push(disc(hand, 3.3, skin, finish: :domed))
  }

  parts
}

fn head(face: Vec2, is_pleased: Bool) -> List<Shape> {
  var parts: List<Shape> = [
    oval(face + vec2(0, -2), vec2(13, 9), hair, finish: :domed),
    disc(face, 10.5, if is_pleased { skin } else { flushed }, finish: :domed),
    oval(face + vec2(0, 1.5), vec2(1.7, 1.4), flushed * 0.75),
  ]
  for side in [F32(-1), 1] {
    slope: F32 = if is_pleased { -0.6 } else { 1.4 }
    eye = face + vec2(side * 4, -1.2)
    (inner, outer) = (eye + vec2(side * -2, slope - 3.2), eye + vec2(side * 2.2, -slope - 3.2))
    parts.push(disc(eye, 1.2, ink))
    parts.push(rod(inner, outer, 0.65, ink, finish: :flat))
    parts.push(disc(face + vec2(side * 6.6, 2.6), 2, flushed).blurred(1).faded(0.6))
    parts.push(disc(face + vec2(side * 7.5, -19), 7, linen, finish: :domed))
  }

  mouth = List.filled_by(7, k => {
    curve = direction(F32(k) * pi / 6) * vec2(4.4, 2.8)
    face + vec2(curve.x, if is_pleased { 4.2 + curve.y } else { 7.6 - curve.y })
  })

  for k in 1..7 {
    parts.push(rod(mouth[k - 1], mouth[k], 0.7, ink, finish: :flat))
  }

  parts.push(disc(face + vec2(0, -22), 8, linen, finish: :domed))
  parts.push(box(face + vec2(0, -11.5), vec2(10, 4), linen, finish: :domed, corner: 1.5))
  parts
}

// Her stars are shown as if she were saying them.
fn bubble(center: Vec2, stars: Stars) -> List<Shape> {
  var parts: List<Shape> = [
    box(center, vec2(31, 13), ink, corner: 8),
    cone(center + vec2(-26, 3), center + vec2(-43, 11), 6, 0.6, ink, finish: :flat),
    cone(center + vec2(-26, 3), center + vec2(-40.5, 9.8), 5, 0.1, linen, finish: :flat),
    box(center, vec2(30, 12), linen, corner: 7),
  ]
  for star in 0..3 {
    (middle, color) =
      (center + vec2(F32(star - 1) * 18, 0.7), if star < stars { gold } else { unearned })
    for ray in 0..5 {
      tip = middle + direction(F32(ray) * tau / 5 - pi / 2) * 8.5
      parts.push(cone(middle, tip, 3.2, 0.2, color, finish: :flat))
    }
  }

  parts
}
