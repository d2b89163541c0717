import test_tabs { BrowserTab, css, open_tab, role, wait }
import ../drawing/darkroom { Darkroom }
import ../operator { NoPaint, open_paused, open_saved, play_for, skip_passes, time_on }

with test_tabs, Darkroom = NoPaint {}

test "a reload brings back the same shift, paused" {
  set_time_limit(120s)
  tab = open_paused()
  tab.click(css(".pass.of-ember .give"))
  tab.click("Send Windward Cays first")
  play_for(tab, 1s)
  tab.click("Jam the dish")
  play_for(tab, 1s)
  before = tab.texts(css("main"))
  tab.reload()
  wait(1s)
  expect tab.texts(css("main")) == before and time_on(tab) == "22:05:00"
}

test "a save from before Request now opens with its score and forecast" {
  set_time_limit(120s)
  tab = open_saved(
    `{"night_number":1,"now":720,"orders":[{"tick":48,"order":{"hand_over":{"pass":1,"cue":{"at":108}}}},{"tick":480,"order":{"hand_over":{"pass":4,"cue":{"at":600}}}}]}`
  )
  expect time_on(tab) == "23:00:00" and tab.texts(css(".scores dd")) == ["9★", "58★", "48★"]
}

test "a save that makes no sense starts the first night" {
  set_time_limit(120s)
  tab = open_saved(
    each(
      "nonsense",
      `{"night_number":2,"now":-5,"orders":[]}`,
      `{"night_number":2,"now":60,"orders":[{"tick":-5,"order":"jam"}]}`,
    )
  )
  expect tab.is_visible("Night 1") and time_on(tab) == "22:04:00"
}

test "a save that is refused is kept, though the first night is saved in its place" {
  set_time_limit(120s)
  text = `{"night_number":12,"now":600,"orders":[{"tick":60,"order":"free"}]}`
  tab = open_saved(text)
  wait(1s)
  expect tab.stored(:local, "shift.unread") == text
}

test "any save either opens, or is kept and the operator is told" {
  set_time_limit(120s)
  (text, opens) = each(
    (`{"night_number":2,"now":60,"orders":[{"tick":50,"order":"jam"}]}`, true),
    (`{"night_number":2,"now":60,"orders":[{"tick":50,"order":{"give":20}}]}`, false),
    (`{"night_number":2,"now":60,"orders":[{"tick":50,"order":"dance"}]}`, false),
    (
      `{"night_number":2,"now":60,"orders":[{"tick":50,"order":{"hand_over":{"pass":1,"cue":{"at":108}}}}]}`,
      true,
    ),
    (
      `{"night_number":2,"now":60,"orders":[{"tick":50,"order":{"hand_over":{"pass":1,"cue":{"at":60}}}}]}`,
      false,
    ),
    (`{"night_number":1,"now":80,"orders":[{"tick":72,"order":{"request":0}}]}`, false),
    (`{"night_number":2,"now":60,"orders":[{"tick":50,"order":{"request":999}}]}`, false),
    (`{"night_number":2,"now":9999,"orders":[]}`, false),
    (`{"night_number":2,"no`, false),
  )
  tab = open_saved(text)
  wait(1s)
  expect tab.is_visible(if opens { "Night 2" } else { "Night 1" })
  expect tab.is_visible("The saved shift couldn't be opened, so this is a new one.") == not opens
  expect tab.stored(:local, "shift.unread") == if opens { none } else { some(text) }
}

test "two tabs don't disturb each other" {
  set_time_limit(120s)
  first = open_paused()
  second = open_tab("/")
  second.click("Jam the dish")
  play_for(first, 1s)
  expect first.is_visible("Locked on Petrel") and second.is_visible("Free the dish")
}

test "a reload brings back this tab's shift, though another tab has moved since" {
  set_time_limit(120s)
  first = open_paused()
  second = open_paused()
  skip_passes(first, 3)
  second.click("Jam the dish")
  first.reload()
  expect time_on(first) == "22:44:20" and first.is_visible("Jam the dish")
}

test "a new tab picks up the shift that moved last, and keeps it from then on" {
  set_time_limit(120s)
  first = open_paused()
  skip_passes(first, 1)
  second = open_tab("/")
  expect time_on(second) == "22:07:30" and second.is_visible("Play")
  skip_passes(first, 2)
  second.reload()
  expect time_on(second) == "22:07:30" and time_on(open_tab("/")) == "22:44:20"
}

fn shift_in(tab: BrowserTab) -> List<Text> { tab.texts(css(".clock, .scores, .dish-panel, .log")) }

// N moves the clock, J gives an order, and X does nothing.
test "whatever is done in two tabs, each reloads as it was, and paused" {
  set_time_limit(300s)
  tabs = [open_paused(), open_paused()]
  tabs[0].press(each("x", "n", "j"))
  tabs[1].press(each("x", "n", "j"))
  for tab in tabs {
    before = shift_in(tab)
    tab.reload()
    expect shift_in(tab) == before and tab.is_visible("Play")
  }
}

test "the night goes on when there is no room to save it" {
  tab = open_paused()
  tab.set_storage_full(true)
  play_for(tab, 2s)
  expect time_on(tab) == "22:05:00"
}

const unsaved = "This shift isn't being saved, so leaving the page may lose it."

test "the operator is told when there is no room to save" {
  tab = open_paused()
  tab.set_storage_full(true)
  tab.press("j")
  expect tab.is_visible(unsaved)
}

test "that warning shows just when a reload would lose something" {
  set_time_limit(120s)
  tab = open_paused()
  for key in ["j", "n"] {
    tab.set_storage_full(each(false, true))
    tab.press(key)
  }

  (before, was_warned) = (shift_in(tab), tab.is_visible(unsaved))
  tab.reload()
  expect was_warned == (shift_in(tab) != before)
}
