test "each round takes in every jar, and she swats only one that's beside her" (seed: u8) {
  var cat = Cat {}, rng = random.new(seed), swatted = List<Dirt>()
  while swatted.size < 8 {
    if not cat.step(edit rng) { continue }
    expect 0 < (jars.home(cat.prey).x - cat.x) * cat.facing <= paw_reach
    swatted.push(cat.prey)
  }

  for round in swatted.chunks(4) { expect Dirt.all.all(kind => round.has(kind)) }
}

test "a cat with a plan swats just those jars, in order, whatever her whims" (seed: u8) {
  plan: List<Prank> = [
    Prank { prey: :blue_paint, aim: vec2(300, 60) },
    Prank { prey: :soot, aim: vec2(50, 150) },
    Prank { prey: :soot, aim: vec2(90, 40) },
  ]
  var cat = Cat(plan), rng = random.new(seed), swatted = List<Prank>()
  for _ in 0..180 * 60 {
    if cat.step(edit rng) { swatted.push(Prank { prey: cat.prey, aim: cat.aim }) }
  }

  expect swatted == plan and cat.mood is :napping
}
