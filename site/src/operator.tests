// Steps that the page tests share.
import browser
import test_tabs {
  BoundingBox, BrowserTab, becomes_true, css, open_blank_tab, open_tab, role, wait,
}
import ./drawing/darkroom { Darkroom }
import ./rules/fleet { Satellite }

// Opens the first night, stopped at 22:04.
pub fn open_paused() -> BrowserTab {
  tab = open_tab("/")
  tab.set_frame_rate(4)
  tab.click("Pause")
  tab
}

// Opens a new tab, in a browser where an earlier visit left this text.
pub fn open_saved(text: Str) -> BrowserTab {
  tab = open_blank_tab()
  tab.store(:local, "shift", text)
  tab.visit("/")
  tab.set_frame_rate(4)
  tab
}

// Opens the first night on a touch screen, stopped at this tick.
pub fn open_on_phone(width: Int, height: Int, now: Int = 48) -> BrowserTab {
  tab = open_blank_tab()
  tab.add_touch_screen()
  tab.resize(width, height)
  tab.store(:local, "shift", `{"night_number":1,"orders":[],"now":` + "{now}" + "}")
  tab.visit("/")
  tab.set_frame_rate(4)
  tab
}

pub fn is_inside(box: BoundingBox, frame: BoundingBox) -> Bool {
  frame.x <= box.x
    and box.x + box.width <= frame.x + frame.width
    and frame.y <= box.y
    and box.y + box.height <= frame.y + frame.height
}

// Returns whether all of this shows in the open dialog, without scrolling.
pub fn shows_in_dialog(tab: BrowserTab, target: Str) -> Bool {
  is_inside(tab.bounding_box(target), tab.bounding_box(css("dialog")))
}

pub fn skip_passes(tab: BrowserTab, count: Int) {
  for _ in 0..count { tab.click(role(:button, "Skip to the next pass")) }
}

pub fn hand_over(tab: BrowserTab, satellite: Str, choice: Str) {
  tab.click("Hand over to {satellite}")
  tab.click(css(".cue", text: choice))
}

pub fn time_on(tab: BrowserTab) -> Text { tab.texts(role(:timer)).join("") }

// At the lowest speed, a real second is six ticks.
pub fn play_for(tab: BrowserTab, time: Duration) {
  tab.click("Play")
  wait(time)
  tab.click("Pause")
}

// At the lowest speed, it takes over six frames a second for the clock to show every tick.
pub fn wait_until(tab: BrowserTab, time: Str) {
  expect becomes_true(10s, () => time_on(tab) == time)
}

pub fn tips_on(tab: BrowserTab) -> List<Text> { tab.texts(css(".floating-panel")) }

// The simulated browser has no pixels, so most tests leave the canvases blank.
pub data NoPaint {}

pub NoPaint is Darkroom {
  fn develop(self, _canvas: HTMLCanvasElement, _satellite: Satellite, _seed: Int) {}
}
