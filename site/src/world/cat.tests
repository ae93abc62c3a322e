test "each round takes in every jar, and she swats only one that's beside her" (seed: u8) {
  var cat = Cat {}, rng = random.new(seed), swatted = List<Dirt>()
  while swatted.size < 8 {
    if not cat.step(edit rng) { continue }
    expect 0 < (jars.home(cat.prey).x - cat.x) * cat.facing <= paw_reach
    swatted.push(cat.prey)
  }

  for round in swatted.chunks(4) { expect Dirt.all.all(kind => round.has(kind)) }
}
