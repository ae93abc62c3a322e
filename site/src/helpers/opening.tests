// Opens the page, and a game on it. Use `open_undrawn` unless the test looks at the picture.
import test_tabs { BrowserTab, open_blank_tab, wait }
import ../world/jobs { Job }

// Nothing is loaded yet, so a test can first store things or change the device. Long games are far
// quicker in a tiny window with nothing drawn. This one has two cells to a pixel.
pub fn new_tab() -> BrowserTab {
  tab = open_blank_tab()
  tab.add_gpu()
  tab.resize(205 + 340, 156)
  tab.set_frame_rate(10)
  tab.set_gpu_drawing(false)
  tab
}

pub fn load(tab: BrowserTab) {
  tab.visit("/")
  wait(300ms)
}

pub fn reload(tab: BrowserTab) {
  tab.reload()
  wait(300ms)
}

pub fn open_undrawn() -> BrowserTab {
  tab = new_tab()
  load(tab)
  tab
}

// looking.tests needs this size. The room just fills the canvas, with two pixels to a cell.
pub fn resize_for_looking(tab: BrowserTab) { tab.resize(820 + 340, 624) }

pub fn open_drawn() -> BrowserTab {
  tab = new_tab()
  resize_for_looking(tab)
  tab.set_gpu_drawing(true)
  load(tab)
  tab
}

// This opens the job after it.
pub fn store_star(tab: BrowserTab, job: Job) {
  tab.store(:local, "tireless-mop-stars-{job.name}", "1")
}

// It has a touch screen, and nothing is drawn.
pub fn open_with_every_job(width: Int, height: Int) -> BrowserTab {
  tab = new_tab()
  tab.add_touch_screen()
  tab.resize(width, height)
  for job in Job.all { store_star(tab, job) }
  load(tab)
  tab
}

pub fn choose_job(tab: BrowserTab, job: Job) {
  tab.click("Jobs")
  tab.click(job.label)
  wait(400ms)
}

pub fn start_over(tab: BrowserTab) {
  tab.click("Start over")
  wait(300ms)
}
