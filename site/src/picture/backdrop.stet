// The far side of the kitchen: the wall, the counter and the stove. None of it affects the mop.
import math { pi }
import shading { Rgb, Vec2, direction, floor, fract, noise, sin, smoothstep, srgb, vec2, white }
import ./light { Light, fire_at }
import ./shapes { box, cone, disc, oval, rod }
import ./sketch { Sketch }
import ./window

// The wall is drawn above this line, and the floor below it.
pub const wall_y: F32 = -5

const glaze: Rgb = srgb(0xf0dcb4)
const cupboard: Rgb = srgb(0x4d857c)
const maple: Rgb = srgb(0xdcab6c)
const brass: Rgb = srgb(0xe8b545)
const copper: Rgb = srgb(0xd9814a)
const iron: Rgb = srgb(0x45444f)
const china: Rgb = srgb(0xfaf7f0)
const delft: Rgb = srgb(0x5a7fc0)
const flame: Rgb = srgb(0xff8a2a)
const leaf: Rgb = srgb(0x5d9a4c)
const shade: Rgb = srgb(0x3a2418)

pub fn wall_at(point: Vec2) -> Rgb {
  row = floor(point.y / 7)
  place = vec2(point.x / 15 + row / 2, point.y / 7)
  seam = min(fract(place.x) * 15, fract(place.y) * 7)
  glaze * (0.66 + noise(place.map(floor) * 3) * 0.12 + smoothstep(0.2, 0.8, seam) * 0.18)
}

pub fn add(edit sketch: Sketch, light: Light) {
  window.add(edit sketch, light)
  add_counter(edit sketch)
  add_stove(edit sketch, light)
  add_kettle(edit sketch, fire_at + vec2(9, -27), light.time)
  add_pans(edit sketch, vec2(102, -86))
  add_plates(edit sketch, vec2(296, -69))
  add_herbs(edit sketch, vec2(374, -40), light.time)
}

// It runs a long way past the tiles, for the sake of wide windows.
fn add_counter(edit sketch: Sketch) {
  sketch.add_shadow(box(vec2(200, -8), vec2(900, 8), white).blurred(6))
  sketch.add(box(vec2(200, -19), vec2(900, 15.5), cupboard * 0.4))
  for k in -12..22 {
    door = vec2(86 + F32(k) * 32, -18.5)
    sketch.add(box(door, vec2(15.4, 12), cupboard, finish: :domed))
    sketch.add(box(door, vec2(10.5, 8), cupboard * 0.8, finish: :domed))
    sketch.add(disc(door + vec2(if k % 2 == 0 { 13 } else { -13 }, -4), 1.3, brass, finish: :domed))
  }

  sketch.add(box(vec2(200, -33), vec2(900, 2), maple * 0.6, finish: :wood))
  sketch.add(box(vec2(200, -40), vec2(900, 6), maple, finish: :wood))
}

fn add_stove(edit sketch: Sketch, light: Light) {
  sketch.add(rod(fire_at + vec2(-13, -26), fire_at + vec2(-13, -600), 5, iron))
  sketch.add(box(fire_at + vec2(-13, -56), vec2(6, 1.2), brass, finish: :domed))
  sketch.add(box(fire_at, vec2(26, 16), iron, finish: :domed, corner: 2))
  sketch.add(box(fire_at + vec2(0, -20.5), vec2(28, 7.5), iron * 1.6, finish: :domed, corner: 2))
  sketch.add(rod(fire_at + vec2(-21, -10), fire_at + vec2(21, -10), 0.8, brass))
  sketch.add(box(fire_at + vec2(0, 3), vec2(15, 9), iron * 1.8, finish: :domed, corner: 4))
  sketch.add(box(fire_at + vec2(0, 3), vec2(13, 7), flame * 0.08, corner: 3))
  for k in 0..6 {
    root = fire_at + vec2(F32(k) * 3.8 - 9.5, 9.5)
    tip = root + vec2(sin(light.time * 5 + F32(k) * 2), sin(light.time * 8 + F32(k) * 4.3) * 2 - 10)
    sketch.add(cone(root, tip, 2.8, 0.2, flame, finish: :flat))
    sketch.add_glow(cone(root, root.mix(tip, 0.6), 1.8, 0.3, brass).blurred(0.8))
  }

  sketch.add_glow(
    oval(fire_at + vec2(0, 4), vec2(14, 8), flame).blurred(9).faded(0.3 + light.fire * 0.3)
  )
}

fn add_kettle(edit sketch: Sketch, at: Vec2, time: F32) {
  sketch.add_curve(
    List.filled_by(9, k => at + vec2(0, -4) - direction(F32(k) * pi / 8) * vec2(5.5, 8)),
    0.7,
    iron,
  )
  sketch.add(cone(at + vec2(5, 2), at + vec2(12, -5), 2.2, 1, copper))
  sketch.add(oval(at, vec2(8, 6.5), copper, finish: :domed))
  sketch.add(disc(at + vec2(0, -7), 1.3, iron))
  for k in 0..5 {
    age = fract(time * 0.25 + F32(k) / 5)
    puff = at + vec2(13 + age * 5 + sin(age * 7) * 2, -7 - age * 26)
    sketch.add(disc(puff, 1 + age * 4, white).blurred(2).faded(sin(age * pi) * 0.45))
  }
}

fn add_pans(edit sketch: Sketch, rail: Vec2) {
  sketch.add(rod(rail - vec2(26, 0), rail + vec2(26, 0), 0.8, iron))
  for k in 0..3 {
    (hook, radius) = (rail + vec2(F32(k) * 17 - 16, 0), 7.5 - F32(k) * 1.3)
    pan = hook + vec2(0, 8 + radius)
    sketch.add(disc(pan + vec2(-1, 1.5), radius, shade).blurred(1.5).faded(0.3))
    sketch.add(rod(hook, pan, 1, iron))
    sketch.add(disc(pan, radius, copper * 0.8, finish: :domed))
    sketch.add(disc(pan, radius - 1.6, copper * 1.15, finish: :domed))
  }
}

fn add_plates(edit sketch: Sketch, shelf: Vec2) {
  sketch.add(box(shelf + vec2(0, 3), vec2(42, 2), shade).blurred(2).faded(0.3))
  for k in 0..5 {
    radius = 7.5 - F32(k % 2) * 1.5
    plate = shelf + vec2(F32(k) * 16 - 32, -radius - 0.5)
    sketch.add(disc(plate, radius, delft, finish: :domed))
    sketch.add(disc(plate, radius - 1.3, china, finish: :domed))
    for petal in 0..3 {
      sketch.add(oval(plate, vec2(radius * 0.45, 0.8), delft).turned(F32(petal) * pi / 3))
    }
  }

  sketch.add(box(shelf, vec2(43, 1.4), maple * 0.7, finish: :wood))
}

fn add_herbs(edit sketch: Sketch, pot: Vec2, time: F32) {
  for k in 0..22 {
    angle = -pi / 2 + sin(F32(k) * 2.4) * 1.1 + sin(time + F32(k)) * 0.03
    center = pot + vec2(0, -9) + direction(angle) * (16 - F32(k) * 0.6)
    sketch.add(oval(center, vec2(4, 2), leaf * (0.6 + F32(k) * 0.03), finish: :domed).turned(angle))
  }

  sketch.add(cone(pot, pot + vec2(0, -9), 4.5, 6.5, copper * 0.7))
}
