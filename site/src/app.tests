import test_tabs { BoundingBox, css, wait }
import ./drawing/darkroom { Darkroom }
import ./operator {
  NoPaint, is_inside, open_at, open_on_phone, open_paused, shows_in_dialog, skip_passes, time_on,
}
import ./rules/shifts { at }

// `stet eval` uses this line too, so it leaves the real darkroom in place for screenshots.
with test_tabs

test "the keys do what the guide says, and the clock waits while it is read"
    with Darkroom = NoPaint {} {
  set_time_limit(120s)
  tab = open_paused()
  tab.press("j")
  expect tab.is_visible("Free the dish")
  tab.press("n")
  tab.press("p")
  tab.press("?")
  expect tab.has_text(css("dialog"), "Plan handovers.")
    and tab.has_text(css("dialog"), "Request now")
  wait(2s)
  tab.click("Back to the dish")
  expect time_on(tab) == "22:07:30"
  wait(2s)
  expect time_on(tab).starts_with("22:08")
}

test "holding N skips one pass" with Darkroom = NoPaint {} {
  set_time_limit(120s)
  tab = open_paused()
  tab.key_down("n")
  for _ in 0..5 { tab.key_repeat("n") }
  expect time_on(tab) == "22:07:30"
}

test "holding any shortcut does no more than pressing it" with Darkroom = NoPaint {} {
  set_time_limit(120s)
  tab = open_paused()

  // This button has no tooltip for a key to dismiss.
  tab.click("1×")

  // The guide takes the keys once it is open, so it comes last.
  for command in commands.all.sorted_by(command => command.id == :help) {
    tab.key_down(command.keys)
    pressed = tab.screen()
    tab.key_repeat(command.keys)
    expect tab.screen() == pressed
    tab.key_up(command.keys)
  }
}

test "whatever has a tooltip can be reached with Tab" with Darkroom = NoPaint {} {
  tab = open_paused()
  expect tab.count(css("[data-tip]")) > 0
  expect tab.count(css("[data-tip]:not(button):not([tabindex='0'])")) == 0
}

// A `data-tip` is read just once, as its tooltip opens, so one that changed would go stale.
test "no tooltip's words change as the night goes by" with Darkroom = NoPaint {} {
  set_time_limit(240s)
  tab = open_paused()
  var changed = "[data-tip]"
  tab.focus("Play")
  for _ in 0..40 {
    if tab.attribute(css(":focus"), "data-tip") is some(words) {
      changed += `:not([data-tip="` + words + `"])`
    }

    tab.press("tab")
  }

  expect tab.count(css(changed)) == 0
  for _ in 0..19 {
    skip_passes(tab, 1)
    expect tab.count(css(changed)) == 0
  }
}

test "an overflow is announced once, when the time that was predicted has come"
    with Darkroom = NoPaint {} {
  set_time_limit(120s)
  tab = open_paused()
  skip_passes(tab, 4)
  expect tab.count(css(".toast")) == 0
  skip_passes(tab, 1)
  expect tab.has_text(css(".toast"), "Ember's recorder overflowed, and Tinder Flats is lost.")
  tab.reload()
  expect tab.count(css(".toast")) == 0
}

test "pictures that are lost in one skip share one alarm" with Darkroom = NoPaint {} {
  set_time_limit(120s)
  tab = open_at(at(60 + 45, second: 50))
  skip_passes(tab, 1)
  expect time_on(tab) == "00:19:20" and tab.count(css(".toast")) == 1
  expect tab.is_visible("2 pictures were lost to full recorders.")
  expect tab.texts(css(".gallery header p")) == ["10 home and 3 lost so far"]
}

test "the console survives an operator who presses things at random" with Darkroom = NoPaint {} {
  set_time_limit(240s)
  open_paused().run_random_steps(60)
}

test "the console fits a phone, a tablet and a laptop" {
  set_time_limit(120s)
  tab = open_paused()
  skip_passes(tab, 2)
  for width in [360, 820, 1280] {
    tab.resize(width, 800)
    expect not tab.overflows_horizontally(css("html"))
  }
}

// Each row has the presses that open one of the page's dialogs, two skips before dawn.
const ways_to_a_dialog: List<List<Text>> = [
  ["How it works"],
  ["Night 1", "Next night"],
  ["Hand over to Squall"],
  ["Open Amber Shoals"],
  ["Skip to the next pass", "Skip to the next pass"],
]

test "on any screen, whatever opens over the page opens at its title" with Darkroom = NoPaint {} {
  set_time_limit(120s)
  (width, height) = each((320, 568), (375, 553), (480, 240), (568, 320), (844, 390))
  screen = BoundingBox { x: 0.0, y: 0.0, width: F64(width), height: F64(height) }
  tab = open_on_phone(width, height, now: 1000)

  // Skipping this fast raises a pile of alarms, which show even above a dialog.
  while not time_on(tab).starts_with("03:29") { tab.press("n") }
  for presses in ways_to_a_dialog {
    for button in presses { tab.press_in(button, "enter") }
    wait(500ms)
    expect is_inside(tab.bounding_box(css("dialog")), screen)
    expect shows_in_dialog(tab, css("dialog h2"))
    title = tab.bounding_box(css("dialog h2"))
    expect not tab.bounding_boxes(css(".toast")).any(alarm => alarm.overlaps(title))
    tab.press("escape")
  }
}

test "only the newest alarm shows above a dialog, and the rest come back when it closes"
    with Darkroom = NoPaint {} {
  set_time_limit(120s)
  tab = open_at(1000)
  while not time_on(tab).starts_with("03:29") { tab.press("n") }
  for presses in ways_to_a_dialog {
    alarms = tab.texts(css(".toast"))
    for button in presses { tab.press_in(button, "enter") }
    expect alarms.size == 5 and alarms[0].contains("Point Verity")
    expect tab.texts(css(".toast")) == alarms[..1]
    tab.press("escape")
    expect tab.texts(css(".toast")) == alarms
  }
}
