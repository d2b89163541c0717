import test_tabs { css }
import ../drawing/darkroom { Darkroom }
import ../operator { NoPaint, open_paused, open_saved, skip_passes, time_on }

with test_tabs, Darkroom = NoPaint {}

expect verdict(3) == "You beat the autopilot by 3★."
expect verdict(-2) == "The autopilot would have scored 2★ more."

test "the report adds up to the night's totals, and leads to the next night" {
  set_time_limit(120s)
  tab = open_paused()
  skip_passes(tab, 20)
  expect tab.texts(css(".final-score")) == ["48★"] and tab.has_text(css(".verdict"), "level")
  totals = [2, 3, 4, 5].map(
    place => tab.texts(css("dialog tbody tr > :nth-child({place})"))
      .sum(cell => cell.to_int() else 0)
  )
  expect totals == [36, 7, 13, 48]
  tab.click("Next night")
  expect tab.is_visible("Night 2") and time_on(tab) == "22:04:00" and tab.count(css("dialog")) == 0
}

test "scores below zero have a minus sign, and still sort as numbers" {
  set_time_limit(120s)
  tab = open_saved(`{"night_number":1,"now":4320,"orders":[{"tick":48,"order":"jam"}]}`)
  expect tab.texts(css(".final-score")) == ["−48★"]
  expect tab.texts(css(".scores dd")) == ["−48★", "−48★", "48★"]
  tab.click(css("dialog th button", text: "Stars"))
  expect tab.texts(css("dialog tbody tr > :last-child")) == ["−13", "−9", "−9", "−9", "−8"]
}

test "once no order can be given, the panels offer only to open files" {
  set_time_limit(120s)
  tab = open_saved(`{"night_number":1,"now":4320,"orders":[{"tick":4000,"order":"jam"}]}`)
  tab.click("Look around")
  for panel in [".dish-panel", ".pass", ".recorder"] {
    expect tab.count(css(panel)) > 0
    expect tab.count(css("{panel} button:not(:disabled):not([aria-label^='Open '])")) == 0
  }
}
