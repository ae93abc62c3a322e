import ./clock { ticks_per_second }

fn Kitchen.run(edit self, seconds: Int) {
  for _ in 0..seconds * ticks_per_second { @step() }
}

test "the cat spills the jam within ten seconds, and something else after her nap" {
  var kitchen = Kitchen(1)
  expect kitchen.mess.spilled.jam == 0
  kitchen.run(10)
  first = kitchen.mess.spilled
  expect first.jam > 0

  kitchen.run(40)
  expect kitchen.mess.spilled.jam == first.jam and kitchen.mess.spilled.grime() > first.grime()
}
