// Helpers for the tests that choose a job on the page, and read what it says of one.
import shading { Vec2, vec2 }
import test_tabs { BoundingBox, BrowserTab, css, open_blank_tab, wait }
import ./picture/camera
import ./rules/tiles
import ./world/jobs { Job }

// Long games are far quicker in a tiny window with nothing drawn. It has two cells to a pixel.
pub fn small_tab() -> BrowserTab {
  tab = open_blank_tab()
  tab.add_gpu()
  tab.resize(205 + 340, 156)
  tab.set_frame_rate(10)
  tab.set_gpu_drawing(false)
  tab
}

pub fn open_small() -> BrowserTab {
  tab = small_tab()
  tab.visit("/")
  wait(300ms)
  tab
}

// It has a touch screen.
pub fn open_with_every_job(width: Int, height: Int) -> BrowserTab {
  tab = small_tab()
  tab.add_touch_screen()
  tab.resize(width, height)
  for job in Job.all { tab.store(:local, "tireless-mop-stars-{job.name}", "1") }
  tab.visit("/")
  wait(300ms)
  tab
}

// Where the 91 tiles are in the window.
pub fn floor_box(tab: BrowserTab) -> BoundingBox {
  canvas = tab.bounding_box(css("canvas"))
  shown = camera.fitting(vec2(F32(canvas.width), F32(canvas.height)))
  scale = canvas.width / F64(shown.size.x)
  BoundingBox {
    x: canvas.x - F64(shown.top_left.x) * scale,
    y: canvas.y - F64(shown.top_left.y) * scale,
    width: F64(tiles.width) * scale,
    height: F64(tiles.height) * scale,
  }
}

pub fn press_at(tab: BrowserTab, point: Vec2) {
  tab.point_at(css("canvas"), F64(point.x + 10) / 2.0, F64(point.y + 92) / 2.0)
  tab.pointer_down()
}

pub fn tap_at(tab: BrowserTab, point: Vec2) {
  press_at(tab, point)
  tab.pointer_up()
}

pub fn choose(tab: BrowserTab, job: Job) {
  tab.click("Jobs")
  tab.click(job.label)
  wait(400ms)
}

// Each job's stars, and whether it's closed. The list has to be up.
pub fn listed(tab: BrowserTab) -> List<Text> {
  Job.all.map(job => {
    earned = tab.count(css(".jobs li:nth-child({Int(job) + 1}) .is-earned"))
    if tab.is_disabled(job.label) { "{earned} closed" } else { "{earned}" }
  })
}

pub fn figures(tab: BrowserTab) -> List<Text> { tab.texts(css(".job :is(h2, p)")) }

// What the cook says, what's offered, and her stars.
pub fn verdict(tab: BrowserTab) -> List<Text> {
  if tab.count(css(".verdict")) == 0 { return [] }
  tab.texts(css(".verdict :is(h3, p, button)")) + [tab.name_of(css(".verdict .stars"))]
}
