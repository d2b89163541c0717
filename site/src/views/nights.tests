import test_tabs { css, wait }
import ../drawing/darkroom { Darkroom }
import ../operator { NoPaint, open_at, open_paused, skip_passes, time_on }

with test_tabs, Darkroom = NoPaint {}

test "starting again asks first, and then forgets the orders" {
  set_time_limit(120s)
  tab = open_paused()
  tab.click("Jam the dish")
  tab.click("Later passes")
  skip_passes(tab, 1)
  tab.click("Night 1")
  tab.click("Start this night again")
  tab.click("Cancel")
  expect time_on(tab) == "22:07:30" and tab.is_visible("Free the dish")
  tab.click("Night 1")
  tab.click("Start this night again")
  tab.click("Start night 1")
  expect time_on(tab) == "22:04:00" and tab.is_visible("Jam the dish")
  expect tab.texts(css(".scores dd")) == ["0★", "48★", "48★"]
  expect tab.texts(css(".passes h2")) == ["Passes 22:01–22:24"]
}

test "a night that is started again looks as it first did, wherever the operator had got to" {
  set_time_limit(120s)
  tab = open_paused()
  at_first = tab.texts(css(".top-bar, main"))
  skip_passes(tab, 3)
  for button in ["Jam the dish", "Later passes", "Next page", "Night 1", "Start this night again"] {
    tab.click(button)
  }

  tab.click("Start night 1")
  expect tab.texts(css(".top-bar, main")) == at_first
}

test "dawn doesn't come while the operator is being asked whether to leave" {
  set_time_limit(120s)
  tab = open_at(4300)
  tab.click("Play")
  tab.click("Night 1")
  tab.click("Start this night again")
  wait(2s)
  expect tab.texts(css("dialog h2")) == ["Leave this shift?"]
}

test "thinking better of any choice in the menu leaves the shift and its clock as they were" {
  set_time_limit(120s)
  tab = open_at(48, night_number: 2)
  is_playing = each(true, false)
  if is_playing { tab.click("Play") }
  for choice in ["Start this night again", "Next night", "Previous night"] {
    tab.click("Night 2")
    tab.click(choice)
    asked_at = time_on(tab)
    wait(2s)
    tab.click("Cancel")
    expect time_on(tab) == asked_at
    wait(1s)
    expect (time_on(tab) != asked_at) == is_playing
  }
}

test "there is no night after the last one that can be saved" {
  set_time_limit(120s)
  tab = open_at(4320, night_number: 1_000_000_000)
  expect tab.is_disabled("Next night")
  tab.click("Look around")
  tab.click("Night 1000000000")
  expect tab.is_disabled("Next night") and not tab.is_disabled("Previous night")
}
