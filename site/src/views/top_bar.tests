import test_tabs { css, wait }
import ../drawing/darkroom { Darkroom }
import ../operator { NoPaint, open_paused, skip_passes, time_on }
import ../rules/night { Night }

with test_tabs, Darkroom = NoPaint {}

test "the clock stops, and runs at the chosen speed" {
  tab = open_paused()
  wait(5s)
  expect time_on(tab) == "22:04:00"
  tab.click("Play")

  wait(2s)
  expect time_on(tab) == "22:05:00"
  tab.click("3×")
  wait(2s)
  expect time_on(tab) == "22:08:00"
}

test "skipping goes to each rise in turn, and ends at dawn with the score that was forecast" {
  set_time_limit(120s)
  tab = open_paused()
  expect tab.texts(css(".scores dd"))[1..] == ["48★", "48★"]
  for pass in Night(1).passes[1..] {
    skip_passes(tab, 1)
    expect time_on(tab).starts_with(ticks.clock(pass.rises + 1))
  }

  skip_passes(tab, 1)
  expect time_on(tab) == "04:00:00" and tab.is_disabled("Play")
  expect tab.texts(css(".scores dd")) == ["48★", "48★", "48★"]
}

test "a forecast below zero has a minus sign" {
  tab = open_paused()
  tab.click("Jam the dish")
  expect tab.texts(css(".scores dd")) == ["0★", "−48★", "48★"]
}
