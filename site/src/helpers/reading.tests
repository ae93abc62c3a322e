// Reads what the panel says, and where things are in the window.
import shading { vec2 }
import test_tabs { BoundingBox, BrowserTab, becomes_true, css }
import ../picture/camera
import ../rules/tiles
import ../world/jobs { Job }

// Each job's stars, and whether it's closed. The list has to be up.
pub fn listed(tab: BrowserTab) -> List<Text> {
  Job.all.map(job => {
    earned = tab.count(css(".jobs li:nth-child({Int(job) + 1}) .is-earned"))
    if tab.is_disabled(job.label) { "{earned} closed" } else { "{earned}" }
  })
}

pub fn figures(tab: BrowserTab) -> List<Text> { tab.texts(css(".job :is(h2, p)")) }

// What the cook says, what's offered, and her stars.
pub fn verdict(tab: BrowserTab) -> List<Text> {
  if tab.count(css(".verdict")) == 0 { return [] }
  tab.texts(css(".verdict :is(h3, p, button)")) + [tab.name_of(css(".verdict .stars"))]
}

pub fn wait_for_cook(tab: BrowserTab) -> List<Text> {
  expect becomes_true(1500ms, () => verdict(tab) != [])
  verdict(tab)
}

// Which of Pause, Hurry and Skip is on.
pub fn lit_paces(tab: BrowserTab) -> List<Text> {
  tab.texts(css("aside > footer [aria-pressed=true]"))
}

// A row of the books: the floor, the mop, the buckets and all that was spilled.
pub fn spoonfuls(tab: BrowserTab, row: Int) -> List<Int> {
  tab.texts(css("tbody tr"))[row].split(' ').list().filter_map(word => word.to_int())
}

// Where the 91 tiles are in the window.
pub fn floor_box(tab: BrowserTab) -> BoundingBox {
  canvas = tab.bounding_box(css("canvas"))
  shown = camera.fitting(vec2(F32(canvas.width), F32(canvas.height)))
  scale = canvas.width / F64(shown.size.x)
  BoundingBox {
    x: canvas.x - F64(shown.top_left.x) * scale,
    y: canvas.y - F64(shown.top_left.y) * scale,
    width: F64(tiles.width) * scale,
    height: F64(tiles.height) * scale,
  }
}

pub fn is_inside(box: BoundingBox, width: Int, height: Int) -> Bool {
  0.0 <= box.x <= F64(width) - box.width and 0.0 <= box.y <= F64(height) - box.height
}
