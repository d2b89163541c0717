import test_tabs { css }
import ../drawing/darkroom { Darkroom }
import ../operator { NoPaint, open_paused, skip_passes }

with test_tabs, Darkroom = NoPaint {}

test "a cleared file leaves its recorder for the gallery, and scores its stars" {
  set_time_limit(120s)
  tab = open_paused()
  expect tab.is_visible("A picture appears here once every piece of it is on the ground.")
  skip_passes(tab, 1)
  expect tab.texts(css(".caption")).sorted() == ["Amber Shoals ★★★", "Mako Strait ★"]
  expect tab.texts(css(".of-petrel .title")) == ["Windward Cays"]
  expect tab.is_visible("2 home and 0 lost so far") and tab.texts(css(".scores dd"))[0] == "4★"
  tab.click("Open Mako Strait")
  expect tab.texts(css("dialog li"))[0] == "24 received"
}
