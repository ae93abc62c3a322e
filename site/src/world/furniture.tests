const mop_at: Vec2 = vec2(200, 100)

test "a chair closes the patches around it, until it's moved or put away" {
  var furniture = Furniture()
  expect furniture.add(:chair, vec2(55, 55), mop_at) == 0
  expect not furniture.is_open[patches.at(vec2(75, 55))]
  expect furniture.is_open[patches.at(vec2(85, 55))]

  furniture.move(0, vec2(105, 55), mop_at)
  expect furniture.is_open[patches.at(vec2(75, 55))]
  expect not furniture.is_open[patches.at(vec2(85, 55))]

  furniture.put_away(0)
  expect not furniture.is_open.has(false)
}

test "there are three buckets, and they stay once they're out" {
  var furniture = Furniture()
  for _ in 0..5 { _ = furniture.add(:bucket, vec2(55, 55), mop_at) }
  furniture.put_away(1)
  expect furniture.pieces.filter_map(piece => piece.bucket()) == [0, 1, 2]
}

test "there are eight chairs, and one that's put away can come out again" {
  var furniture = Furniture()
  for _ in 0..10 { _ = furniture.add(:chair, vec2(55, 55), mop_at) }
  expect furniture.pieces.size == 8
  furniture.put_away(2)
  expect furniture.add(:chair, vec2(55, 55), mop_at) == 7
}

test "every point under a piece slides to its rim by the shortest way, and no other point moves" {
  (center, margin) = (vec2(55, 55), each(F32(0.5), F32(5)))
  var furniture = Furniture()
  _ = furniture.add(each(Choice.all), center, mop_at)
  for y in -25..=25 {
    for x in -25..=25 {
      point = center + vec2(F32(x), F32(y))
      (pushed, depth) = (furniture.push_out(point, margin), 15 + margin - (point - center).length())
      expect (pushed - center).length() > 14.99 + margin
      expect (pushed - point).length() < max(depth, 0) + 0.01
    }
  }
}

type Coordinate = Int where -50 <= it <= 450
type Change = add(Choice) | move(u8) | put_away(u8)

test "pieces stay on the floor, off each other and off the mop's patch" (
  changes: List<(Change, Coordinate, Coordinate)>,
) {
  var furniture = Furniture()
  _ = furniture.add(:bucket, mop_at, mop_at)
  for (change, x, y) in changes {
    (point, count) = (vec2(F32(x), F32(y)), furniture.pieces.size)
    match change {
      :add(choice) => _ = furniture.add(choice, point, mop_at)
      :move(which) => furniture.move(Int(which) % count, point, mop_at)
      :put_away(which) => furniture.put_away(Int(which) % count)
    }

    expect furniture.is_open[patches.at(mop_at)]
    for k, piece in furniture.pieces {
      expect 15 <= piece.at.x <= 375 and 15 <= piece.at.y <= 195
      expect furniture.pieces[..k].all(other => (other.at - piece.at).length() > 29.99)
    }
  }
}

test "a smaller supply runs out sooner, and barrels aren't part of it" {
  var furniture = Furniture(supply: Supply { chairs: 1, buckets: 2 }, barrels: [vec2(55, 55)])
  expect (furniture.spare(:chair), furniture.spare(:bucket)) == (1, 2)
  for choice in Choice.all {
    for _ in 0..4 { _ = furniture.add(choice, vec2(55, 55), mop_at) }
  }

  expect furniture.pieces.map(piece => piece.kind) == [:barrel, :chair, :bucket(0), :bucket(1)]
}

test "a barrel blocks just as a chair does, and can't be moved or put away" {
  var with_barrel = Furniture(barrels: [vec2(55, 55)]), with_chair = Furniture()
  _ = with_chair.add(:chair, vec2(55, 55), mop_at)
  with_barrel.move(0, vec2(105, 55), mop_at)
  with_barrel.put_away(0)
  expect with_barrel.is_open == with_chair.is_open
  expect with_barrel.push_out(vec2(55, 60), 5) == vec2(55, 75)
}
