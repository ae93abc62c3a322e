import shading { black }
import test_tabs { wait }
import ../helpers/looking { color_at, is_orange, twin_after }
import ../helpers/opening { open_drawn }
import ../world/jobs { Job }
import ../world/kitchen { Kitchen }
import ./figures
import ./light { Light }

fn drawn(kitchen: Kitchen, shows_dirt: Bool) -> Sketch {
  figures.sketch_of(kitchen, Light(0, kitchen.mop.head.at), shows_dirt)
}

// The color of the nearest shape that covers a point, if it's a mark.
fn mark_at(sketch: Sketch, point: Vec2) -> Rgb {
  top = sketch.shapes.last_where(shape => not shape.is_lit and shape.coverage(point, 0.1) > 0.5)
  top?.color else black
}

fn tiles_marked(sketch: Sketch, offset: Vec2, color: Rgb) -> List<Int> {
  all = List.filled_by(91, tile => tile)
  all.filter(tile => mark_at(sketch, vec2(F32(tile % 13), F32(tile / 13)) * 30 + offset) == color)
}

// This plain model shares no code with the score. It adds up each tile's cells.
fn dirty_tiles(kitchen: Kitchen) -> List<Int> {
  var sums = List.filled(91, 0)
  for k, cell in kitchen.mess.floor {
    sums[k / 390 / 30 * 13 + k % 390 / 30] += cell.jam
      + cell.soot
      + cell.blue_paint
      + cell.yellow_paint
  }

  List.filled_by(91, tile => tile).filter(tile => sums[tile] > 270_000)
}

test "Show dirt frames just the dirty tiles, leaves their middles bare, and changes nothing else" {
  set_time_limit(3m)
  (seconds, count) = each((0, 10), (30, 32))
  kitchen = twin_after(seconds * 60)
  (on, off) = (drawn(kitchen, true), drawn(kitchen, false))
  expect dirty_tiles(kitchen).size == count
  for side in [vec2(3.5, 15), vec2(27.5, 15), vec2(15, 3.5), vec2(15, 27.5)] {
    expect tiles_marked(on, side, orange) == dirty_tiles(kitchen)
  }

  for k in 5..=26 {
    expect tiles_marked(on, vec2(F32(k), F32(k)), black).size == 91
  }

  expect on.shapes.filter(shape => shape.is_lit) == off.shapes
}

test "D shows the frames, and D again takes them away" with test_tabs {
  set_time_limit(10m)
  tab = open_drawn()
  before = color_at(tab, 315, 123.5)
  expect not tab.is_checked("Show dirt") and not is_orange(before)
  tab.press("d")
  wait(200ms)
  expect tab.is_checked("Show dirt") and tab.is_visible("81 of 91 tiles clean")
  expect is_orange(color_at(tab, 315, 123.5)) and not is_orange(color_at(tab, 105, 123.5))

  tab.press("d")
  wait(200ms)
  expect not tab.is_checked("Show dirt") and not is_orange(color_at(tab, 315, 123.5))
}

test "just a job's guarded tiles have a border and a shield" {
  job = each(Job.all)
  (sketch, guarded) = (drawn(job.set_up(), false), job.terms().guarded.sorted())
  expect tiles_marked(sketch, vec2(15.5, 15.5), navy) == guarded
  expect tiles_marked(sketch, vec2(1.5, 15.5), gold) == guarded
}

test "the tile that lost a job is pointed out, even after it has come clean" {
  set_time_limit(3m)
  var kitchen = Job.feast.set_up()
  while kitchen.verdict is none {
    if kitchen.ticks % 60 == 59 {
      expect tiles_marked(drawn(kitchen, false), vec2(2, 20), red) == []
    }

    kitchen.step()
  }

  expect kitchen.verdict?.spoiled == [32] and dirty_tiles(kitchen).has(32)
  expect tiles_marked(drawn(kitchen, false), vec2(2, 20), red) == [32]
  while not kitchen.score.is_clean[32] { kitchen.step() }
  expect tiles_marked(drawn(kitchen, false), vec2(2, 20), red) == [32]
}
