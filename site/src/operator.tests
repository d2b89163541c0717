// Steps that the page tests share.
import browser
import json
import test_tabs {
  BoundingBox, BrowserTab, becomes_true, css, open_blank_tab, open_tab, role, wait,
}
import ./drawing/darkroom { Darkroom }
import ./rules/fleet { Satellite }
import ./rules/night { shift_start }
import ./rules/progress { Progress }
import ./rules/shifts { timed_orders }
import ./rules/station { Order }
import ./rules/ticks

// Opens the first night, stopped at 22:04.
pub fn open_paused() -> BrowserTab {
  tab = open_tab("/")
  tab.set_frame_rate(4)
  tab.click("Pause")
  tab
}

// Opens a shift that was saved at this tick, and so is paused.
pub fn open_at(now: Int, orders: [(Int, Order)] = [], night_number: Int = 1) -> BrowserTab {
  resume_in(open_blank_tab(), Progress { night_number, now, orders: timed_orders(orders) })
}

// Opens the first night on a touch screen, paused at this tick.
pub fn open_on_phone(width: Int, height: Int, now: Int = shift_start) -> BrowserTab {
  tab = open_blank_tab()
  tab.add_touch_screen()
  tab.resize(width, height)
  resume_in(tab, Progress { now })
}

// Opens a save just as it is written. This is for old and broken saves, whose text is the point.
pub fn open_saved(text: Str) -> BrowserTab { visit_with_save(open_blank_tab(), text) }

fn resume_in(blank: BrowserTab, progress: Progress) -> BrowserTab {
  tab = visit_with_save(blank, json.encode(progress))

  // If the save were refused, the test would go on with the wrong shift.
  expect time_on(tab) == ticks.to_the_second(progress.now)
  tab
}

fn visit_with_save(take tab: BrowserTab, text: Str) -> BrowserTab {
  tab.store(:local, "shift", text)
  tab.visit("/")
  tab.set_frame_rate(4)
  tab
}

pub fn is_inside(box: BoundingBox, frame: BoundingBox) -> Bool {
  frame.x <= box.x
    and box.x + box.width <= frame.x + frame.width
    and frame.y <= box.y
    and box.y + box.height <= frame.y + frame.height
}

// Returns whether all of this shows in the open dialog, without scrolling.
pub fn shows_in_dialog(tab: BrowserTab, target: Str) -> Bool {
  is_inside(tab.bounding_box(target), tab.bounding_box(css("dialog")))
}

pub fn skip_passes(tab: BrowserTab, count: Int) {
  for _ in 0..count { tab.click(role(:button, "Skip to the next pass")) }
}

pub fn hand_over(tab: BrowserTab, satellite: Str, choice: Str) {
  tab.click("Hand over to {satellite}")
  tab.click(css(".cue", text: choice))
}

pub fn time_on(tab: BrowserTab) -> Text { tab.texts(role(:timer)).join("") }

pub fn heading_on(tab: BrowserTab) -> Text { tab.texts(css(".dish-panel h2")).join("") }
pub fn outlook_on(tab: BrowserTab) -> Text { tab.texts(css(".outlook")).join("") }

// At the lowest speed, a real second is six ticks.
pub fn play_for(tab: BrowserTab, time: Duration) {
  tab.click("Play")
  wait(time)
  tab.click("Pause")
}

// At the lowest speed, it takes over six frames a second for the clock to show every tick.
pub fn wait_until(tab: BrowserTab, time: Str) {
  expect becomes_true(10s, () => time_on(tab) == time)
}

// Returns the lines on the log's open page, with the newest first.
pub fn log_on(tab: BrowserTab) -> List<Text> {
  tab.texts(css(".log td")).chunks(4).map(cells => cells.join(" | "))
}

pub fn tips_on(tab: BrowserTab) -> List<Text> { tab.texts(css(".floating-panel")) }

// The simulated browser has no pixels, so most tests leave the canvases blank.
pub data NoPaint {}

pub NoPaint is Darkroom {
  fn develop(self, _canvas: HTMLCanvasElement, _satellite: Satellite, _seed: Int) {}
}
