import test_tabs { BrowserTab, becomes_true, css }
import ../drawing/darkroom { Darkroom }
import ../operator {
  NoPaint, log_on, open_at, open_on_phone, open_paused, play_for, skip_passes, time_on,
}
import ../rules/shifts { at }

with test_tabs, Darkroom = NoPaint {}

test "the map shows the holes, the request names them, and only then is the file cleared" {
  set_time_limit(120s)
  tab = open_paused()
  expect tab.texts(css(".downlink .missing")).join(" ")
    == "1 2 7 8 9 10 11 14 19 20 22 28 32 34 37 45 46 54"
  expect tab.texts(css(".downlink li")) == ["36 received", "18 missing", "0 requested", "0 unsent"]
  play_for(tab, 2s)
  expect tab.texts(css(".uplink"))
    == ["Repeat request at 22:04: 1–2, 7–11, 14, 19–20, 22, 28, 32, 34, 37, 45–46, 54"]

  // Three ticks have gone by since the request, so six pieces have been sent again.
  expect tab.texts(css(".downlink .requested")).join(" ") == "11 14 19 20 22 28 32 34 37 45 46 54"
  tab.click("Play")
  expect becomes_true(10s, () => tab.has_text(css(".uplink"), "Cleared for deletion"))
  expect tab.texts(css(".downlink h2")) == ["Amber Shoals ★★★"]
  expect tab.texts(css(".downlink li")) == ["54 received", "0 missing", "0 requested", "0 unsent"]
}

const its_holes = "1–2, 7–11, 14, 19–20, 22, 28, 32, 34, 37, 45–46, 54"

fn expect_her_request(tab: BrowserTab) {
  expect time_on(tab) == "22:04:00" and not tab.is_visible("Request now")
  expect tab.texts(css(".uplink")) == ["Repeat request at 22:04: {its_holes}"]
  expect tab.texts(css(".downlink li")) == ["36 received", "0 missing", "18 requested", "0 unsent"]
  expect log_on(tab)[..2] == [
    "22:04 | Petrel | Repeat | Amber Shoals: {its_holes}",
    "22:04 | Petrel | Order | Amber Shoals: repeat requested by the operator",
  ]
}

test "before its first request, a file says what it is waiting for" {
  set_time_limit(120s)
  tab = open_at(53)
  expect tab.texts(css(".uplink")) == ["These pieces haven't been requested yet."]
  tab.click("Open Mako Strait")
  expect tab.texts(css("dialog .uplink"))
    == ["Missing pieces are requested once the whole file has been sent."]
}

test "a file that is opened says whether it is on board or home" {
  set_time_limit(120s)
  (now, place, received, buttons) = each(
    (at(4), "On board Petrel", "36 received", 1),
    (at(7), "Home from Petrel", "54 received", 0),
  )
  tab = open_at(now)
  tab.click("Open Amber Shoals")
  expect tab.texts(css("dialog header p")) == [place]
  expect tab.texts(css("dialog li"))[0] == received
  expect tab.count(css("dialog button", text: "Request now")) == buttons
}

test "Request now shows at once while paused, and survives a reload" {
  set_time_limit(120s)
  tab = open_paused()
  expect tab.texts(css(".uplink")) == ["These pieces haven't been requested yet."]
  tab.click("Request now")
  expect_her_request(tab)
  tab.reload()
  expect_her_request(tab)
  play_for(tab, 2s)
  expect log_on(tab)[..2] == [
    "22:04 | Petrel | Cleared | Amber Shoals: all 54 pieces",
    "22:04 | Petrel | Repeat | Amber Shoals: 10–11, 20",
  ]
}

test "a file that is opened can be requested by keyboard, and keeps its place" {
  set_time_limit(120s)
  tab = open_at(48, orders: [(48, :reorder(:petrel, 0, none))])
  tab.press_in("Open Amber Shoals", "enter")
  expect tab.is_focused(css("dialog h2"))
  tab.press("tab")
  tab.press("enter")
  expect tab.texts(css("dialog li")) == ["36 received", "0 missing", "18 requested", "0 unsent"]
  expect tab.is_focused(css("dialog .requests"))
  tab.click("Close")
  expect tab.texts(css(".of-petrel .title")) == ["Mako Strait", "Windward Cays", "Amber Shoals"]
}

test "on a phone, the button can be tapped and the page doesn't move" {
  set_time_limit(120s)
  tab = open_on_phone(360, 740)
  height = tab.bounding_box(css(".downlink")).height
  tab.tap("Request now")
  expect_her_request(tab)
  expect tab.bounding_box(css(".downlink")).height == height
}

test "a request counts in the forecast at once, and not in the score to beat" {
  set_time_limit(120s)
  tab = open_at(699)
  expect time_on(tab) == "22:58:15" and tab.texts(css(".scores dd"))[1..] == ["48★", "48★"]
  expect tab.texts(css(".downlink h2")) == ["Storm Juno ★★★"]
  tab.click("Request now")
  expect tab.texts(css(".uplink b")) == ["9, 26, 28, 33–34, 40, 44, 47, 49–50, 53"]
  expect tab.texts(css(".scores dd"))[1..] == ["49★", "48★"]
  expect tab.texts(css(".outlook b")) == ["36 home", "6 lost to overflow"]
}

test "the button says why it is disabled" {
  set_time_limit(120s)
  tab = open_paused()
  tab.click("Jam the dish")
  expect tab.is_disabled("Request now") and tab.is_visible("The dish isn't serving Petrel.")
  tab.click("Free the dish")
  expect not tab.is_disabled("Request now") and tab.texts(css(".request")) == ["Request now"]
  tab.click("Request now")
  play_for(tab, 1s)
  expect tab.is_disabled("Request now") and tab.is_visible("Other pieces have to be sent first.")
}

test "a file whose satellite has set can't be requested, and after dawn it has no button" {
  set_time_limit(120s)
  tab = open_at(4319, orders: [(48, :jam)])
  tab.click("Open Amber Shoals")
  expect tab.is_disabled(css("dialog .request button"))
  tab.click("Close")
  skip_passes(tab, 1)
  tab.click("Look around")
  tab.click("Open Amber Shoals")
  expect tab.texts(css("dialog li"))[1] == "18 missing" and tab.count(css(".request")) == 0
}
