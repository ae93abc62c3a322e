fn brightness(time: F32, mop_at: Vec2) -> F32 { Light(time, mop_at).on_figure(vec2(330, 150)).g }

test "night is darker than day, but leaves enough light to play by" {
  expect 0.25 < brightness(170, vec2(50, 50)) < brightness(0, vec2(50, 50)) / 2
}

test "the mop lights the floor around it, but only at night" {
  expect brightness(170, vec2(320, 150)) > 2 * brightness(170, vec2(50, 50))
  expect brightness(0, vec2(320, 150)) == brightness(0, vec2(50, 50))
}
