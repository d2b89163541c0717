import test_tabs { css }
import ../drawing/darkroom { Darkroom }
import ../operator { NoPaint, open_paused }

with test_tabs, Darkroom = NoPaint {}

test "a run stays on one line, in the panel and in the log" {
  set_time_limit(120s)
  tab = open_paused()
  tab.click("Request now")
  for panel in [".uplink", ".log"] {
    expect tab.texts(css("{panel} .run")) == ["1–2,", "7–11,", "19–20,", "45–46,"]
    for width in 320..=440 by 15 {
      tab.resize(width, 800)
      for run in ["7–11,", "19–20,", "45–46,"] {
        expect tab.bounding_box(css("{panel} .run", text: run)).height < 20.0
      }
    }
  }
}
