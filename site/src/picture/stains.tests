fn stain_of(wash: Wash) -> Rgb { over(white, strengths(wash, 1)) }

test "clean water leaves a surface its own color" { expect stain_of(Wash { water: 5000 }) == white }

test "blue and yellow paint make green" {
  mixed = stain_of(Wash { blue_paint: 5000, yellow_paint: 5000 })
  expect mixed.g > 2 * mixed.r and mixed.g > 2 * mixed.b
}

test "more soot is darker" {
  expect stain_of(Wash { soot: 5000 }).g < stain_of(Wash { soot: 200 }).g < 0.9
}
