import shading { vec2 }
import ../rules/tiles { Cell }
import ../rules/wash { Wash }

// Joint k lies in column 100 + 3k, and has just been dragged down from row 50.
fn dragged(id: StrandId, distance: F32) -> Strand {
  var before = [Vec2.zero(); joint_count], joints = [Vec2.zero(); joint_count]
  for k in 0..joint_count {
    before[k] = vec2(100.5 + F32(k) * 3, 50.9)
    joints[k] = before[k] + vec2(0, distance)
  }

  Strand { id, joints, before }
}

fn under(joint: Int, row: Int) -> Cell { row * tiles.width + 100 + joint * 3 }

fn covered_in(film: Wash) -> Mess {
  var mess = Mess()
  for cell in 0..tiles.cell_count { mess.spill(cell, film) }
  mess
}

test "a strand wipes just the cells that its outer joints crossed, and keeps what it lifts" {
  id = each(0, 17, 55)
  (distance, first_row, last_row) = each((F32(0), 50, 50), (F32(3.5), 51, 54))
  var mess = covered_in(Wash { water: 1000, jam: 1000 })
  var wiped = List<Cell>()
  var crossed = List<Cell>()
  dragged(id, distance).wipe(edit mess)
  for cell, left in mess.floor {
    if left.jam != 1000 { wiped.push(cell) }
  }

  for row in first_row..=last_row {
    for joint in 2..9 { crossed.push(under(joint, row)) }
  }

  expect wiped == crossed
  expect mess.strands[id].jam == mess.floor.sum(left => 1000 - left.jam)
}

test "on a damp floor, a rinsed strand gives water near its root and soaks it up at its tip" {
  var mess = covered_in(Wash { water: 1130 })
  mess.rinse(0, 700_000)
  dragged(each(0, 17, 55), 0).wipe(edit mess)
  expect mess.floor[under(2, 50)].water > 1130 > mess.floor[under(8, 50)].water
}

test "the strands stay with the head, however it's swung about" (places: List<(u8, u8)>) {
  var all = around(Head { at: vec2(100, 100) })
  for (x, y) in places {
    head = Head { at: vec2(F32(x), F32(y)) }
    for edit strand in all {
      was = strand.joints
      strand.follow(head)
      expect strand.before == was
      expect strand.joints.all(joint => (joint - head.at).length() < 24)
    }
  }
}
