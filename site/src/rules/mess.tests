test "jam goes from the floor to a strand, to a bucket, and to the bottom of it" {
  var mess = Mess()
  mess.spill(5, Wash { water: 2000, jam: 270_000 })
  mess.touch(3, 5, 9)
  expect (mess.floor[5].jam, mess.strands[3].jam) == (180_000, 90_000)

  mess.rinse(1, 0)
  expect mess.buckets.map(bucket => bucket.jam) == [0, 90_000, 0]

  mess.settle(1)
  expect (mess.buckets[1].jam, mess.silt[1].jam) == (89_100, 900)
}

test "a puddle that dries leaves its dirt behind" {
  var mess = Mess()
  mess.spill(5, Wash { water: 30, soot: 500 })
  mess.evaporate(5, 20)
  expect mess.floor[5] == Wash { water: 10, soot: 500 }
  mess.evaporate(5, 20)
  expect mess.floor[5] == Wash { soot: 500 }
}

test "a bucket refills to the brim and no further" {
  var mess = Mess()
  mess.slosh(0, 7, 500)
  expect mess.floor[7].water == 500
  mess.top_up(0, 300)
  expect mess.buckets[0].water == bucket_capacity - 200
  mess.top_up(0, 300)
  expect mess.buckets[0].water == bucket_capacity
}
