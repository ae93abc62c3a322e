test "a dirty mop leaves most of its dirt in a clean bucket" {
  var strands: List<Wash> = [Wash { water: 100, jam: 900 }, Wash { water: 100, jam: 100, soot: 50 }]
  var bucket = Wash { water: 800 }
  rinse(edit strands, edit bucket, 100)
  expect strands == List.filled(2, Wash { water: 100, jam: 100, soot: 5 })
  expect bucket == Wash { water: 800, jam: 800, soot: 40 }
}

test "a clean mop comes out of a dirty bucket dirty" {
  var strands: List<Wash> = [Wash {}], bucket = Wash { water: 1000, blue_paint: 5000 }
  rinse(edit strands, edit bucket, 100)
  expect strands == [Wash { water: 100, blue_paint: 500 }]
}

test "the last speck in a bucket goes with the mop" {
  var strands: List<Wash> = [Wash { soot: 1 }, Wash {}], bucket = Wash { water: 1000 }
  rinse(edit strands, edit bucket, 100)
  expect strands == [Wash { water: 100, soot: 1 }, Wash { water: 100 }]
  expect bucket == Wash { water: 800 }
}

test "a thirsty mop can't drink a bucket dry, and its strands share alike" {
  var strands = List.filled(3, Wash {}), bucket = Wash { water: 4 }
  rinse(edit strands, edit bucket, 100)
  expect strands.map(strand => strand.water) == [1, 1, 1] and bucket.water == 1
}
