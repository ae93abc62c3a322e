import ../rules/tiles

// Knocks a jar straight into the room, and gives the farthest that it got.
fn throw(kind: Dirt, edit mess: Mess, furniture: Furniture) -> F32 {
  var jar = Jar(kind), rng = random.new(1), farthest: F32 = 0
  jar.knock(vec2(home(kind).x, 60))
  while jar.stage is not :shelved {
    jar.step(edit mess, furniture, edit rng)
    farthest = max(farthest, jar.at.y)
  }

  expect jar.at == home(kind)
  farthest
}

test "a jar spills its own kind of dirt where it lands, and goes home" {
  kind = each(Dirt.all)
  var mess = Mess()
  expect throw(kind, edit mess, Furniture()) > 90
  expect mess.floor[tiles.cell_at(vec2(home(kind).x, 60))].dirt(kind) > 10_000
  expect mess.spilled.grime() == mess.spilled.dirt(kind)
}

test "a chair stops a rolling jar" {
  var mess = Mess(), furniture = Furniture()
  _ = furniture.add(:chair, vec2(home(:jam).x, 88), Vec2.zero())
  expect throw(:jam, edit mess, furniture) < 70
}
