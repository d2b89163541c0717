import test_tabs { css, role, wait }
import ../drawing/darkroom { Darkroom }
import ../operator { NoPaint, open_paused }

with test_tabs, Darkroom = NoPaint {}

test "the timeline marks every overflow that is coming" {
  tab = open_paused()
  expect tab.texts(css(".outlook"))
    == ["By 04:00 on this plan: 36 home, 7 lost to overflow, 13 still on board"]
  expect tab.count(css(".overflow")) == 7 and tab.count(css(".contact")) == 20

  // That picture is taken at tick 1052 of 4320.
  mark =
    tab.attribute(css(".of-ember [aria-label='23:27: no room for Tinder Flats']"), "style") else ""
  expect mark.contains("24.35%")
  expect (tab.attribute(css(".rainfall"), "d") else "").contains("L264 0L288 0L312 -8")
}

test "the keyboard can find out when a later overflow comes, and what it loses" {
  set_time_limit(120s)
  tab = open_paused()
  tab.focus("Hand over to Ember")
  for _ in 0..3 { tab.press("tab") }
  wait(1s)
  expect tab.texts(role(:tooltip)) == ["01:38: no room for Cyclone Cleo"]
}

test "with the dish jammed, a recorder's line only climbs" {
  tab = open_paused()
  tab.click("Jam the dish")
  expect tab.attribute(css(".jam"), "d") == "M48 5H4320"
  expect tab.attribute(css(".contact"), "d") == "M21 5H48"
  expect tab.attribute(css(".of-ember .level"), "d") == "M0 0H0V-96H0V-150H0V-174H619V-198H4320V0"
}

test "a group of passes opens in the close-up" {
  set_time_limit(120s)
  tab = open_paused()
  tab.click("Show the passes at 01:09")
  expect tab.texts(css(".pass .own")) == ["Petrel", "Ember", "Floe"]
}

test "the passes and the clock's lines are drawn at their times" {
  tab = open_paused()
  first_pass = css(".of-floe .overhead:first-of-type")
  expect tab.attribute(first_pass, "x") == "89" and tab.attribute(first_pass, "width") == "137"
  expect (tab.attribute(css(".present"), "style") else "").contains("1.11%")
  expect tab.attribute(css(".of-floe .now"), "d") == "M48 0V-108"
}
