test "a frame takes the oldest second of strokes, and leaves the rest in order" {
  mop = Mop(vec2(100, 100))
  var trails = Deque<List<F32>>()
  for tick in 0..70 { trails.push_back(List.filled(56 * 2 * 4, F32(tick))) }
  for (first, ticks) in [(0, 60), (60, 10), (70, 0)] {
    expect next_strokes(edit trails, mop).map(stroke => stroke.to.y)
      == List.filled_by(ticks * 56 * 2, k => F32(first + k / (56 * 2)))
  }
}
