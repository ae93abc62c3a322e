// How the chairs, buckets and barrels look.
import math { pi }
import shading { Rgb, Vec2, direction, sin, srgb, vec2, white }
import ../rules/mess { BucketId, Mess, bucket_capacity, bucket_count, strand_count }
import ../world/furniture { Piece, radius, water_height }
import ./shapes { cone, disc, oval, rod }
import ./sketch { Sketch, above }
import ./stains

const beech: Rgb = srgb(0xc0803f)
const walnut: Rgb = srgb(0x8a5228)
const cushion: Rgb = srgb(0x4f9a8a)
const oak: Rgb = srgb(0x7d4a2e)
const iron: Rgb = srgb(0x45444f)
const zinc: Rgb = srgb(0xc5ced6)
const clear_water: Rgb = srgb(0xb4e6f5)
const enamels: [Rgb; bucket_count] = [srgb(0xe2703f), srgb(0x4aa870), srgb(0x8f78d6)]

pub fn add(edit sketch: Sketch, piece: Piece, mess: Mess) {
  sketch.add_round_shadow(piece.at + vec2(-1, 3), radius + 1)
  match piece.kind {
    :chair => add_chair(edit sketch, piece.at)
    :bucket(bucket) => add_bucket(edit sketch, piece.at, bucket, mess)
    :barrel => add_barrel(edit sketch, piece.at)
  }
}

fn add_chair(edit sketch: Sketch, at: Vec2) {
  seat = above(at, 12)
  for corner in [vec2(-9, -4), vec2(9, -4), vec2(-12, 11), vec2(12, 11)] {
    sketch.add(rod(seat + corner * vec2(0.8, 0.4), at + corner, 1.6, walnut))
  }

  sketch.add(rod(at + vec2(-10, 4), at + vec2(10, 4), 1, walnut))
  sketch.add(oval(above(seat, -2), vec2(14.5, 10.5), walnut))
  sketch.add(oval(seat, vec2(14.5, 10.5), beech, finish: :wood))
  sketch.add(oval(seat, vec2(10.5, 7.2), cushion, finish: :domed))
  sketch.add(oval(seat, vec2(1.2, 0.9), cushion * 0.5))

  back = arch(above(seat, 5), vec2(11.5, -24))
  for k in 4..=12 by 2 {
    sketch.add(rod(seat + vec2((back[k].x - seat.x) * 0.7, -8.5), back[k], 0.75, walnut))
  }

  sketch.add_curve(back, 1.5, beech)
}

// It's a stack of slices, which bulge in the middle. Three of them are its hoops.
fn add_barrel(edit sketch: Sketch, at: Vec2) {
  for k in 0..=14 {
    (slice, girth) = (above(at, F32(k) * 2.2 - 3), 12.6 + sin(F32(k) / 14 * pi) * 2.6)
    color = if k is 1 | 5 | 12 { iron } else { oak }
    sketch.add(oval(slice, vec2(girth * 0.7, girth), color, finish: :tube).turned(pi / 2))
  }

  lid = above(at, 28)
  sketch.add(oval(lid, vec2(12.6, 8.8), oak * 0.6))
  sketch.add(oval(lid, vec2(11, 7.4), oak * 1.7, finish: :wood))
  for y in [F32(-2.5), 2.5] {
    sketch.add(rod(lid + vec2(-10, y), lid + vec2(10, y), 0.3, oak * 0.6, finish: :flat))
  }

  sketch.add(oval(lid + vec2(5, 0), vec2(1.6, 1.1), oak * 0.4))
}

fn add_bucket(edit sketch: Sketch, at: Vec2, bucket: BucketId, mess: Mess) {
  (base, mouth, enamel) = (above(at, -4), above(at, water_height), enamels[bucket])

  // These ovals are turned on end so that they're shaded from side to side, as the wall is.
  sketch.add(oval(above(base, -1.2), vec2(8.5, 12), zinc * 0.6, finish: :tube).turned(pi / 2))
  sketch.add(oval(base, vec2(8, 12), enamel, finish: :tube).turned(pi / 2))
  sketch.add(cone(base, mouth, 12, 15, enamel))
  sketch.add(oval(mouth, vec2(15.8, 11.4), zinc, finish: :domed))
  sketch.add(oval(mouth, vec2(14, 9.8), zinc * 0.35, finish: :domed))
  add_water(edit sketch, mouth, bucket, mess)

  bail = arch(above(mouth, -2), vec2(15.6, 17))
  sketch.add_curve(bail, 0.55, zinc)
  sketch.add(rod(bail[7], bail[9], 1.4, beech))
  for rivet in [bail[0], bail[16]] { sketch.add(disc(rivet, 1.4, zinc, finish: :domed)) }
}

// The silt shows dimly through the water, and the water sinks from the rim as it's used up.
fn add_water(edit sketch: Sketch, mouth: Vec2, bucket: BucketId, mess: Mess) {
  fullness = F32(mess.buckets[bucket].water) / bucket_capacity
  surface = above(mouth, fullness * 3 - 4.2)
  half = vec2(11.2, 5.6) + vec2(2, 3) * fullness

  // A rinse leaves it the odd drops that the strands can't share, which mustn't darken it.
  color = stains.soaked(clear_water, mess.buckets[bucket], dry_at: strand_count)
  sketch.add(oval(surface, half, color, finish: :water))

  silt = stains.over(color, stains.strengths(mess.silt[bucket], 0.00003))
  sketch.add(oval(above(surface, -3), half * 0.45, silt).blurred(2).faded(0.3))
  sketch.add(oval(surface + vec2(5.5, -3.5), vec2(3.4, 1), white).turned(0.35).faded(0.45))
}

// Half of an ellipse, in 17 points.
fn arch(center: Vec2, half: Vec2) -> List<Vec2> {
  List.filled_by(17, k => center + direction(F32(k) / 16 * pi) * half)
}
