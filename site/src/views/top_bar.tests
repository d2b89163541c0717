import test_tabs { BoundingBox, css, role, wait }
import ../drawing/darkroom { Darkroom }
import ../operator { NoPaint, is_inside, open_on_phone, open_paused, skip_passes, time_on }
import ../rules/night { Night }

with test_tabs, Darkroom = NoPaint {}

test "the clock stops, and runs at the chosen speed" {
  tab = open_paused()
  wait(5s)
  expect time_on(tab) == "22:04:00"
  tab.click("Play")

  wait(2s)
  expect time_on(tab) == "22:05:00"
  tab.click("3×")
  wait(2s)
  expect time_on(tab) == "22:08:00"
}

test "skipping goes to each rise in turn, and ends at dawn with the score that was forecast" {
  set_time_limit(120s)
  tab = open_paused()
  expect tab.texts(css(".scores dd"))[1..] == ["48★", "48★"]
  for pass in Night(1).passes[1..] {
    skip_passes(tab, 1)
    expect time_on(tab).starts_with(ticks.clock(pass.rises + 1))
  }

  skip_passes(tab, 1)
  expect time_on(tab) == "04:00:00" and tab.is_disabled("Play")
  expect tab.texts(css(".scores dd")) == ["48★", "48★", "48★"]
}

test "a forecast below zero has a minus sign" {
  tab = open_paused()
  tab.click("Jam the dish")
  expect tab.texts(css(".scores dd")) == ["0★", "−48★", "48★"]
}

test "on a narrow phone, the whole clock shows and each of its buttons can be tapped" {
  set_time_limit(120s)
  tab = open_on_phone(320, 568)
  screen = BoundingBox { x: 0.0, y: 0.0, width: 320.0, height: 568.0 }
  expect time_on(tab) == "22:04:00" and not tab.overflows_horizontally(css("html"))
  for part in [role(:timer), "Play", "Skip to the next pass", "1×", "3×", "10×"] {
    expect is_inside(tab.bounding_box(part), screen)
  }

  for speed in ["10×", "3×", "1×"] {
    tab.tap(speed)
    expect tab.attribute(speed, "aria-pressed") == "true"
  }

  tab.tap("Skip to the next pass")
  expect time_on(tab) == "22:07:30"
  tab.tap("Play")
  expect tab.is_visible("Pause")
}

test "on any screen from 320 px wide, the clock and its buttons show whole and apart" {
  set_time_limit(120s)
  tab = if each(true, false) { open_on_phone(320, 568) } else { open_paused() }
  for width in [320, 330, 344, 360, 375, 390, 480, 568, 840, 841, 1180, 1181, 1920] {
    height = if width < 480 { 568 } else { 320 }
    tab.resize(width, height)
    screen = BoundingBox { x: 0.0, y: 0.0, width: F64(width), height: F64(height) }
    parts = tab.bounding_boxes(css(".clock, .time button"))
    expect parts.size == 6 and not tab.overflows_horizontally(css("html, .clock, .time button"))
    for place, part in parts {
      expect is_inside(part, screen) and part.width >= 24.0
      expect not parts[..place].any(other => other.overlaps(part))
    }
  }
}
