fn drawn(stars: Stars) -> Sketch {
  var sketch = Sketch()
  add(edit sketch, Verdict { seconds: 60, clean_tiles: 70, spoiled: [], stars }, 0)
  sketch
}

fn color_at(sketch: Sketch, point: Vec2) -> Rgb? {
  sketch.shapes.last_where(shape => shape.coverage(point, 0.1) > 0.9)?.color
}

test "she shows her stars, and smiles unless there are none" {
  stars = each(0..=3)
  sketch = drawn(stars)
  for k in 0..3 {
    star = color_at(sketch, feet + vec2(44 + F32(k) * 18, -71))
    expect star == if k < stars { gold } else { unearned }
  }

  // The middle of a smile is lower than the middle of a frown.
  expect (color_at(sketch, feet + vec2(0, -51)) == ink) == (stars > 0)
  expect (color_at(sketch, feet + vec2(0, -53.2)) == ink) == (stars == 0)
  expect color_at(sketch, feet + vec2(0, -64)) == if stars > 0 { skin } else { flushed }
}

test "she hides no tile, and is all within the room" {
  sketch = drawn(each(0, 3))
  for x in 0..390 {
    for y in [F32(0.5), -92] { expect color_at(sketch, vec2(F32(x), y)) is none }
  }
}
