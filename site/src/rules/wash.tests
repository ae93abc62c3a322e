test "water that runs off carries soot more readily than jam" {
  var puddle = Wash { water: 1300, jam: 1000, soot: 1000 }
  expect puddle.drain(650) == Wash { water: 650, jam: 325, soot: 448 }
  expect puddle == Wash { water: 650, jam: 675, soot: 552 }
}

test "a dry strand soaks up water and grime from a puddle" {
  var strand = Wash { soot: 70 }, cell = Wash { water: 2000, blue_paint: 2400 }
  trade(edit strand, edit cell, 9)
  expect strand == Wash { water: 900, soot: 70, blue_paint: 900 }
  expect cell == Wash { water: 1100, blue_paint: 1500 }
}

test "a wet strand gives water and grime to a dry floor, and lifts nothing" {
  var strand = Wash { water: 9600, yellow_paint: 5000 }, cell = Wash { jam: 300 }
  trade(edit strand, edit cell, 9)
  expect cell == Wash { water: 480, jam: 300, yellow_paint: 240 }
}

test "nothing moves between a strand and a floor that are equally wet" {
  var strand = Wash { water: 9000, soot: 5000 }, cell = Wash { water: 1000, jam: 300 }
  trade(edit strand, edit cell, 9)
  expect cell == Wash { water: 1000, jam: 300 }
}

test "a dried stain comes up if a strand is squeezed over it and then let go" {
  var strand = Wash { water: 100_000 }, cell = Wash { jam: 1000 }
  trade(edit strand, edit cell, 20)
  trade(edit strand, edit cell, 400)
  expect cell.jam < 700
}
