fn after(ticks: Size, center: Vec2, water: Size) -> Mess {
  var mess = Mess()
  pour(edit mess, center, 6, Wash { water, blue_paint: 20_000 })
  for tick in 0..ticks { step(edit mess, tick) }
  mess
}

fn paint_at(mess: Mess, x: Int, y: Int) -> Int { mess.floor[y * width + x].blue_paint }

test "a puddle runs all four ways along the grout, farther than it spreads over the tiles" {
  mess = after(300, vec2(60.5, 60.5), 9000)
  for (x, y) in [(80, 60), (40, 60), (60, 80), (60, 40)] {
    expect paint_at(mess, x, y) > 100
    expect paint_at(mess, x + 3, y + 3) == 0
  }
}

test "a deep puddle spreads, but a thin film keeps its shape" {
  expect paint_at(after(300, vec2(45.5, 45.5), 9000), 52, 45) > 0
  expect paint_at(after(300, vec2(45.5, 45.5), 1500), 52, 45) == 0
}

test "a puddle dries, and leaves a stain" {
  mess = after(2400, vec2(45.5, 45.5), 4000)
  expect mess.floor.all(cell => cell.water == 0)
  expect paint_at(mess, 45, 45) > 5000
}

test "a puddle at the right edge doesn't come out at the left" {
  mess = after(300, vec2(width, 60), 9000)
  expect paint_at(mess, width - 1, 60) > 0
  for y in 0..height { expect paint_at(mess, 0, y) == 0 }
}
