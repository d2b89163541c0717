import test_tabs { becomes_true, css }
import ../drawing/darkroom { Darkroom }
import ../operator { NoPaint, open_paused, play_for }

with test_tabs, Darkroom = NoPaint {}

test "the map shows the holes, the request names them, and only then is the file cleared" {
  set_time_limit(120s)
  tab = open_paused()
  expect tab.texts(css(".downlink .missing")).join(" ")
    == "1 2 7 8 9 10 11 14 19 20 22 28 32 34 37 45 46 54"
  expect tab.texts(css(".downlink li")) == ["36 received", "18 missing", "0 requested", "0 unsent"]
  play_for(tab, 2s)
  expect tab.texts(css(".uplink"))
    == ["Repeat request at 22:04: 1–2, 7–11, 14, 19–20, 22, 28, 32, 34, 37, 45–46, 54"]

  // Three ticks have gone by since the request, so six pieces have been sent again.
  expect tab.texts(css(".downlink .requested")).join(" ") == "11 14 19 20 22 28 32 34 37 45 46 54"
  tab.click("Play")
  expect becomes_true(10s, () => tab.has_text(css(".uplink"), "Cleared for deletion"))
  expect tab.texts(css(".downlink h2")) == ["Amber Shoals ★★★"]
  expect tab.texts(css(".downlink li")) == ["54 received", "0 missing", "0 requested", "0 unsent"]
}
