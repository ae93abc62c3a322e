test "night is darker than day, but leaves enough light to play by" {
  (day, night) = (Light(0).at(vec2(330, 150), 0).g, Light(170).at(vec2(330, 150), 0).g)
  expect 0.25 < night < day / 2
}
