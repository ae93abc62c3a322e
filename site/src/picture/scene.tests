// The picture, as the page draws it.
import test_tabs { wait }
import ../helpers/looking {
  average, color_at, colors_around, draw_after, edges_below, is_bare_tile, is_blue, is_cushion,
  is_ginger, is_jam, is_orange, is_pale_blue, is_soot, is_violet, is_wood, is_yellow, twin_after,
}
import ../helpers/opening { open_drawn }
import ../helpers/pressing { drag }
import ../rules/patches
import ../world/handling { bare_floor, ring_around_mop }

with test_tabs

test "dirt shows in its own color, where and when it's spilled" {
  set_time_limit(10m)
  tab = open_drawn()
  expect is_blue(color_at(tab, 312, 140))
  expect is_yellow(color_at(tab, 250, 105))
  expect is_bare_tile(color_at(tab, 110, 86))
  expect not is_blue(color_at(tab, 300.2, 183))

  // A ring of dashes shows where the jam will land.
  expect any k in 0..8 { is_jam(color_at(tab, 106 + F32(k), 71)) }

  draw_after(tab, 6s)
  expect is_jam(color_at(tab, 110, 86))

  // The blue paint has run out along the grout, between clean tiles.
  expect is_blue(color_at(tab, 300.2, 183)) and is_bare_tile(color_at(tab, 305, 184))
}

test "the soot shows on the floor, wherever the cat has thrown it" {
  set_time_limit(40m)
  tab = open_drawn()
  in_range = List.filled_by(13 * 12, k => vec2(F32(k % 13), F32(k / 13)) * 12 + 35)
  before = in_range.count(point => is_soot(color_at(tab, point.x, point.y)))

  tab.set_gpu_drawing(false)
  tab.press("h")
  draw_after(tab, 12s)
  expect in_range.count(point => is_soot(color_at(tab, point.x, point.y))) > before
}

test "the mop, its strands, its bucket and the chairs are where they begin" {
  set_time_limit(10m)
  tab = open_drawn()
  expect any k in 0..10 { is_wood(color_at(tab, 180 + F32(k), 100)) }
  expect edges_below(tab, vec2(192, 125)) > 8
  expect is_pale_blue(color_at(tab, 190, 35))
  expect is_cushion(color_at(tab, 49, 159)) and is_cushion(color_at(tab, 364, 39))

  // The floor is in shadow between a chair's legs.
  expect color_at(tab, 45, 177).g < color_at(tab, 105, 177).g - 25
}

test "the far wall has the stove, the window, a jar of each kind and the cat" {
  set_time_limit(10m)
  tab = open_drawn()
  expect is_yellow(color_at(tab, 44, -12))
  expect is_pale_blue(color_at(tab, 162, -82))
  expect is_soot(color_at(tab, 82, -49)) and is_jam(color_at(tab, 146, -49))
  expect is_yellow(color_at(tab, 262, -49)) and is_blue(color_at(tab, 326, -49))
  expect is_ginger(color_at(tab, 198, -52)) and not is_ginger(color_at(tab, 168, -52))

  // She walks over to the jam, and knocks it off.
  draw_after(tab, 5s)
  expect is_ginger(color_at(tab, 168, -52)) and not is_ginger(color_at(tab, 198, -52))
  expect not is_jam(color_at(tab, 146, -49))
}

test "the patch that the mop has picked is marked" {
  set_time_limit(10m)
  tab = open_drawn()
  corner = patches.center(twin_after(110).mop.walker.goal()) + vec2(5.5, -5.5)
  expect not colors_around(tab, corner, 3).any(is_violet)
  draw_after(tab, 1800ms)
  expect colors_around(tab, corner, 3).any(is_violet)
}

test "the mop streaks yellow paint to its bucket, hops in with yellow strands, and stains the water" {
  set_time_limit(10m)
  var twin = Kitchen(0)
  while twin.mop.dunk < 1 { twin.step() }

  // Strokes are combed into the floor only while the GPU is drawing.
  tab = open_drawn()
  draw_after(tab, Duration.from_ms(twin.ticks * 1000 / 60) - 1300ms)
  wait(1300ms)
  expect edges_below(tab, vec2(222, 92)) > 8
  expect colors_around(tab, vec2(201, 34), 3).any(is_yellow)
    and colors_around(tab, vec2(186, 39), 4).any(is_pale_blue)

  draw_after(tab, 1500ms)
  expect is_yellow(color_at(tab, 186, 36))
}

test "the mop comes out of its second rinse as murky as the water" {
  set_time_limit(10m)
  tab = open_drawn()
  clear = average(colors_around(tab, vec2(189, 35), 3))

  // The strands hide this part of the water until the mop has hopped out.
  draw_after(tab, 17s)
  expect tab.is_visible("The mop is rinsing.")
  strands = average(colors_around(tab, vec2(189, 35), 3))
  draw_after(tab, 900ms)
  water = average(colors_around(tab, vec2(189, 35), 3))

  expect water.g < clear.g - 40 and water.b < clear.b - 80
  expect strands.r <= water.r and strands.g <= water.g and strands.b <= water.b
  expect (strands.g - strands.r - (water.g - water.r)).abs() < 8
  expect (strands.g - strands.b - (water.g - water.b)).abs() < 8
}

test "a mop that's fenced in leaves the paint alone, and at night the paint shines" {
  set_time_limit(40m)
  tab = open_drawn()
  tab.set_gpu_drawing(false)
  for post in ring_around_mop { drag(tab, bare_floor, post) }
  tab.press("h")
  draw_after(tab, 50s)
  expect tab.is_visible("The mop can't reach a bucket!")
  expect color_at(tab, 375, 15).r < 100
  expect color_at(tab, 312, 140).b > 200 or color_at(tab, 250, 105).r > 230

  // The frames on its tiles are as bright as they are by day.
  tab.click("Show dirt")
  wait(200ms)
  expect is_orange(color_at(tab, 315, 123.5))
}
