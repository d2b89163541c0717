import test_tabs { BrowserTab, css, wait }
import ../drawing/darkroom { Darkroom }
import ../operator { NoPaint, hand_over, is_inside, open_at, open_on_phone, open_paused, time_on }

with test_tabs, Darkroom = NoPaint {}

fn listed(tab: BrowserTab) -> List<Text> { tab.texts(css(".choices button")) }
fn scores(tab: BrowserTab) -> List<Text> { tab.texts(css(".scores dd")) }

test "a list has each minute and then each overlapping pass, and marks the first of the best" {
  tab = open_paused()
  tab.click("Hand over to Floe")
  expect listed(tab)
    == ["22:08 Best +4★", "22:09 +4★"]
      + List.filled_by(9, place => "22:{10 + place} +0★")
      + ["When Petrel is empty +0★", "When Ember is empty +0★"]
}

test "choosing changes the forecast by the choice's figure, and leaves the score to beat" {
  tab = open_paused()
  hand_over(tab, "Floe", "22:09")
  expect scores(tab) == ["0★", "52★", "48★"] and tab.count(css("dialog")) == 0
  expect tab.has_text(css(".outlook"), "37 home, 6 lost") and tab.count(css(".overflow")) == 6
}

test "choosing again replaces a handover, and the figures count from the one that is waiting" {
  set_time_limit(120s)
  tab = open_paused()
  tab.click("Later passes")
  tab.click("Hand over to Squall")
  expect listed(tab)[..3] == ["22:50 Best +6★", "22:51 +6★", "22:52 −2★"]
  tab.click("22:50 Best +6★")
  expect scores(tab)[1] == "54★"
  tab.click("Hand over to Squall")
  expect listed(tab)[..3] == ["22:50 Planned +0★", "22:51 +0★", "22:52 −8★"]
  expect not listed(tab).any(choice => choice.contains("Best"))
  tab.click("22:52 −8★")
  expect scores(tab)[1] == "46★"
}

test "choosing the same moment again counts as planned last" {
  set_time_limit(120s)
  tab = open_paused()
  hand_over(tab, "Floe", "22:15")
  hand_over(tab, "Ember", "22:15")
  expect scores(tab)[1] == "52★"
  tab.click("Hand over to Floe")
  tab.click("22:15 Planned −4★")
  expect scores(tab)[1] == "48★"
}

test "the clock waits while a list is open, and closing it changes nothing" {
  set_time_limit(120s)
  tab = open_paused()
  is_playing = each(true, false)
  if is_playing { tab.click("Play") }
  before = tab.texts(css(".top-bar, main"))
  tab.click("Hand over to Floe")
  for key in ["n", "j", "p"] { tab.press(key) }
  wait(2s)
  if each(true, false) { tab.click("Close") } else { tab.press("escape") }
  expect tab.count(css("dialog")) == 0 and tab.texts(css(".top-bar, main")) == before
  wait(1s)
  expect (time_on(tab) != "22:04:00") == is_playing
}

test "a handover can be planned with the keyboard alone" {
  set_time_limit(120s)
  tab = open_paused()
  tab.focus("Hand over to Floe")
  tab.key_down("enter")
  tab.key_repeat("enter")
  tab.key_up("enter")
  for key in ["tab", "tab", "enter"] { tab.press(key) }
  expect tab.has_text(css(".log"), "Planned: hand over at 22:09")
  expect tab.is_focused("Hand over to Floe")
}

test "a list fits a small phone, and its last choice can be tapped" {
  set_time_limit(120s)
  tab = open_paused()
  tab.resize(320, 568)
  tab.click("Hand over to Floe")
  box = tab.bounding_box(css("dialog"))
  expect box.x >= 0.0
    and box.x + box.width <= 320.0
    and not tab.overflows_horizontally(css("dialog"))
  tab.tap("When Ember is empty +0★")
  expect tab.has_text(css(".log"), "Planned: hand over when Ember is empty")
  expect not tab.overflows_horizontally(css("html"))
}

test "on a small phone, a list with a planned handover still shows every figure" {
  set_time_limit(120s)
  tab = open_on_phone(320, 568)
  for button in ["Hand over to Floe", "When Petrel is empty +0★", "Hand over to Floe"] {
    tab.tap(button)
  }

  expect listed(tab)
    == ["22:08 Best +4★", "22:09 +4★"]
      + List.filled_by(9, place => "22:{10 + place} +0★")
      + ["When Petrel is empty Planned +0★", "When Ember is empty +0★"]
  expect not tab.overflows_horizontally(css("dialog, .choices, .choices button"))
}

// Each of these parts is inside one of the boxes, is no wider than its place, and overlaps no
// other.
fn expect_whole(tab: BrowserTab, parts: Str, within: Str) {
  expect not tab.overflows_horizontally(css("html, {within}, {parts}"))
  (found, boxes) = (tab.bounding_boxes(css(parts)), tab.bounding_boxes(css(within)))
  for place, part in found {
    expect boxes.any(box => is_inside(part, box))
    expect not found[..place].any(other => other.overlaps(part))
  }
}

test "on any screen from 320 px wide, each handover's name, marks and figure can be read whole" {
  set_time_limit(120s)
  (now, satellite, other) =
    each((48, "Floe", "Ember"), (480, "Squall", "Barley"), (480, "Barley", "Squall"))
  tab = open_on_phone(320, 568, now: now)
  hand_over(tab, satellite, "When {other} is empty")
  for (width, height) in [(320, 568), (340, 600), (360, 640), (568, 320), (1100, 800)] {
    tab.resize(width, height)
    expect_whole(tab, ".waiting > div, .cancel b, .give b", within: ".passes")
    tab.tap("Hand over to {satellite}")
    expect tab.is_visible("Planned") and not tab.overflows_horizontally(css("dialog, .choices"))
    expect_whole(tab, ".choices button > *", within: ".choices button")
    tab.press("escape")
  }
}

// Petrel sets at tick 158, and Floe is up until then.
test "a pass has its button for as long as it has a choice left" {
  set_time_limit(120s)
  (now, has_button) = each((156, true), (157, false))
  tab = open_at(now)
  expect tab.is_visible("Hand over to Petrel") == has_button
}
