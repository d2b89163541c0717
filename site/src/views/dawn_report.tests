import test_tabs { BrowserTab, css, wait }
import ../drawing/darkroom { Darkroom }
import ../operator {
  NoPaint, hand_over, heading_on, open_at, open_on_phone, open_paused, outlook_on, shows_in_dialog,
  skip_passes, time_on,
}

with test_tabs, Darkroom = NoPaint {}

expect verdict(3) == "You beat the autopilot by 3★."
expect verdict(-2) == "The autopilot would have scored 2★ more."

test "the report adds up to the night's totals, and leads to the next night" {
  set_time_limit(120s)
  tab = open_paused()
  skip_passes(tab, 20)
  expect tab.texts(css(".final-score")) == ["48★"] and tab.has_text(css(".verdict"), "level")
  totals = [2, 3, 4, 5].map(
    place => tab.texts(css("dialog tbody tr > :nth-child({place})"))
      .sum(cell => cell.to_int() else 0)
  )
  expect totals == [36, 7, 13, 48]
  tab.click("Next night")
  expect tab.is_visible("Night 2") and time_on(tab) == "22:04:00" and tab.count(css("dialog")) == 0
}

// README.md gives this night as its example.
test "one handover beats the autopilot, and trying again forgets it" {
  set_time_limit(120s)
  tab = open_at(each(48, 107))
  expect tab.texts(css(".scores dd"))[1] == "48★"
  hand_over(tab, "Floe", "22:09")
  expect tab.texts(css(".scores dd"))[1] == "52★" and tab.count(css(".waiting")) == 1
  while time_on(tab) != "04:00:00" { skip_passes(tab, 1) }
  expect tab.texts(css(".final-score, .verdict")) == ["52★", "You beat the autopilot by 4★."]
  expect heading_on(tab) == "The shift is over"
  expect outlook_on(tab) == "In the end: 37 home, 6 lost to overflow, 13 still on board"
  tab.click("Try it again")
  expect tab.is_visible("Night 1") and time_on(tab) == "22:04:00"
  expect tab.count(css(".waiting")) == 0 and tab.texts(css(".scores dd"))[1] == "48★"
  wait(2s)
  expect time_on(tab) == "22:05:00"
}

fn expect_the_result_in_view(tab: BrowserTab) {
  for result in [
    css("dialog h2", text: "Night 1 is over"),
    css(".final-score", text: "48★"),
    css(".verdict", showing: "That's level with the autopilot."),
  ] {
    expect shows_in_dialog(tab, result)
  }
}

test "on a small screen the report opens on the result, and a finger can reach its buttons" {
  set_time_limit(120s)
  (width, height) = each((844, 390), (375, 553), (320, 568))
  tab = open_on_phone(width, height, now: 4310)
  tab.tap("Play")
  wait(1s)
  expect_the_result_in_view(tab)
  tab.reload()
  expect_the_result_in_view(tab)
  for _ in 0..2 {
    tab.finger_down(css("dialog"), 10.0, F64(height) - 60.0)
    tab.finger_move(css("dialog"), 10.0, 10.0)
    tab.finger_up()
  }

  expect shows_in_dialog(tab, "Next night")
  tab.tap("Next night")
  expect tab.is_visible("Night 2") and tab.count(css("dialog")) == 0
}

test "the alarms of a night that is skipped through don't pile up over its result" {
  set_time_limit(120s)
  (width, height) = each((568, 320), (320, 568))
  tab = open_on_phone(width, height)
  for _ in 0..20 { tab.press("n") }
  wait(500ms)
  for alarm in tab.bounding_boxes(css(".toast")) {
    for result in tab.bounding_boxes(css("dialog h2, .final-score, .verdict")) {
      expect not alarm.overlaps(result)
    }
  }

  expect tab.texts(css(".toast")).any(alarm => alarm.contains("Point Verity"))
}

test "a key that is held through dawn starts no night, and Tab then reaches the buttons" {
  set_time_limit(120s)
  key = each("enter", "space")
  tab = open_on_phone(844, 390, now: 4310)
  tab.press("p")
  tab.focus("1×")
  tab.key_down(key)
  wait(1s)
  for _ in 0..3 { tab.key_repeat(key) }
  tab.key_up(key)
  expect time_on(tab) == "04:00:00" and tab.is_visible("Night 1 is over")
  for _ in 0..10 {
    if not tab.is_focused("Next night") { tab.press("tab") }
  }

  expect shows_in_dialog(tab, "Next night")
  tab.press(key)
  expect tab.is_visible("Night 2")
}

test "scores below zero have a minus sign, and still sort as numbers" {
  set_time_limit(120s)
  tab = open_at(4320, orders: [(48, :jam)])
  expect tab.texts(css(".final-score")) == ["−48★"]
  expect tab.texts(css(".scores dd")) == ["−48★", "−48★", "48★"]
  tab.click(css("dialog th button", text: "Stars"))
  expect tab.texts(css("dialog tbody tr > :last-child")) == ["−13", "−9", "−9", "−9", "−8"]
}

test "once no order can be given, the panels offer only to open files" {
  set_time_limit(120s)
  tab = open_at(4320, orders: [(4000, :jam)])
  tab.click("Look around")
  for panel in [".dish-panel", ".pass", ".recorder"] {
    expect tab.count(css(panel)) > 0
    expect tab.count(css("{panel} button:not(:disabled):not([aria-label^='Open '])")) == 0
  }
}
