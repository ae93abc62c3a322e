import ./wash { Wash }

test "a spoonful that's split between the floor and the mop is still counted" {
  var mess = Mess()
  mess.spill(5, Wash { water: 2000, jam: 10 * spoonful })
  mess.touch(3, 5, 9)
  expect of(mess, :jam) == Account { kind: :jam, floor: 6, mop: 4, buckets: 0, spilled: 10 }

  mess.rinse(1, 0)
  expect of(mess, :jam) == Account { kind: :jam, floor: 6, mop: 0, buckets: 4, spilled: 10 }
  expect of(mess, :soot).spilled == 0
}
