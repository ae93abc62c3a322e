import shading { abs, black }
import ../rules/mess { bucket_capacity }
import ../rules/wash { Dirt, Wash }
import ../world/furniture { Piece }
import ../world/mop { soak }
import ./furniture_figure
import ./shapes { Finish, Shape }

const middle: Vec2 = vec2(100, 100)

// Rinses a dry mop in this much water, which has `percent` specks of each kind in 100 units.
fn rinsed_in(water: Size, percent: fn(Dirt) -> Size) -> Mess {
  var mess = Mess()
  while mess.buckets[0].water > water { mess.slosh(0, 1, mess.buckets[0].water - water) }

  // One strand brings the dirt, since a touch lifts about half of what's on a cell.
  mess.spill(0, Wash.by_kind(10_000, kind => (water + 5000) * percent(kind) / 50))
  mess.touch(0, 0, 10_000)
  mess.rinse(0, soak)
  mess
}

fn drawn(mess: Mess, finish: Finish) -> List<Shape> {
  var sketch = Sketch()
  furniture_figure.add(edit sketch, Piece { at: middle, kind: :bucket(0) }, mess)
  add(edit sketch, Mop(middle), mess, Light(0, middle))
  sketch.shapes.filter(shape => shape.finish == finish)
}

// The average color of the shapes, as they're shaded.
fn look_of(shapes: [Shape]) -> Rgb {
  var sum = black, weight: F32 = 0
  for shape in shapes {
    for k in 0..64 {
      local = (vec2(F32(k % 8), F32(k / 8)) - 3.5) / 4 * shape.half
      point = shape.center + local.rotate(shape.axis)
      sum += shape.color_at(point, 0) * shape.coverage(point, 0.1)
      weight += shape.coverage(point, 0.1)
    }
  }

  sum / weight
}

fn lightness(color: Rgb) -> F32 { color.r * 0.21 + color.g * 0.72 + color.b * 0.07 }

// How far apart two colors are on a screen, from 0 to 255, in the channel where they differ most.
fn gap(one: Rgb, other: Rgb) -> F32 {
  apart = (one.to_srgb() - other.to_srgb()).map(abs)
  max(apart.r, max(apart.g, apart.b)) * 255
}

fn hue(color: Rgb) -> Rgb { color / (color.r + color.g + color.b) }

fn expect_as_stained_as_the_water(mess: Mess) {
  (strands, water) = (drawn(mess, :yarn), drawn(mess, :water))
  (clean, clear) = (drawn(Mess(), :yarn), drawn(Mess(), :water))
  expect lightness(strands[0].color) / lightness(clean[0].color)
    <= lightness(water[0].color) / lightness(clear[0].color) + 0.001

  // Clean cotton is cream and clear water is blue, so with a mere trace of dirt they still differ.
  is_trace = mess.buckets[0].grime() < max(mess.buckets[0].water / 40, 20_000)
  if is_trace and gap(water[0].color, clear[0].color) < 60 { return }

  expect lightness(look_of(strands)) <= lightness(look_of(water))
  expect strands.all(strand => gap(hue(strand.color), hue(water[0].color)) < 3)
}

type Percent = Int where 0 <= it <= 300
type Halvings = Int where 0 <= it <= 27

test "rinsed strands look as stained as the water, and in its hue, whatever is in the bucket" (
  percents: [Percent; 4],
  halvings: Halvings,
) {
  mess = rinsed_in(bucket_capacity >> halvings, kind => percents[Int(kind)])
  expect_as_stained_as_the_water(mess)
}

test "the last drops in a bucket look no murkier than the strands that took the rest" {
  (water, percents) = each((11, [151, 300, 0, 0]), (12_207, [243, 298, 298, 298]))
  expect_as_stained_as_the_water(rinsed_in(water, kind => percents[Int(kind)]))
}

test "each kind of dirt stains the strands as it does the water, from a trace to a sludge" {
  (only, percent) = (each(Dirt.all), each(1, 2, 3, 15, 300))
  water = each(bucket_capacity, bucket_capacity / 4, bucket_capacity / 100)
  mess = rinsed_in(water, kind => if kind == only { percent } else { 0 })
  expect_as_stained_as_the_water(mess)
}

test "soot turns the strands gray, in a full bucket and in one that's a quarter full" {
  mess = rinsed_in(bucket_capacity / each(1, 4), kind => if kind is :soot { 15 } else { 0 })
  color = look_of(drawn(mess, :yarn))
  expect gap(color, white * lightness(color)) < 8 and gap(color, cotton) > 80
}

test "a clean mop that's rinsed in clean water stays cream" {
  mess = rinsed_in(bucket_capacity / each(1, 4, 1000), _ => 0)
  expect drawn(mess, :yarn).all(strand => strand.color == cotton)
}

// One rinse of a mop that has scrubbed a fresh spill leaves about 15 percent in a clear bucket.
test "murky water is easy to tell from clear" {
  only = each(Dirt.all)
  mess = rinsed_in(bucket_capacity / each(1, 4, 100), kind => if kind == only { 15 } else { 0 })
  expect gap(look_of(drawn(mess, :water)), look_of(drawn(Mess(), :water))) > 50
}

test "a mop that's loaded with dirt is easy to tell from one that's been rinsed in clear water" {
  only = each(Dirt.all)
  var mess = rinsed_in(bucket_capacity, kind => if kind == only { 100 } else { 0 })
  loaded = look_of(drawn(mess, :yarn))
  mess.rinse(1, soak)
  expect gap(loaded, look_of(drawn(mess, :yarn))) > 50
}

test "a strand that has dried with a few specks in it looks clean" {
  var mess = Mess()
  mess.spill(0, Wash { water: 600, soot: 1000 })
  mess.touch(0, 0, 10_000)
  expect mess.strands[0].soot > mess.strands[0].water
  expect drawn(mess, :yarn).all(strand => strand.color == cotton)
}
