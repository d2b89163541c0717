import test_tabs { BrowserTab, css, wait }
import ../drawing/darkroom { Darkroom }
import ../operator { NoPaint, open_at, open_paused, play_for, skip_passes }
import ../rules/shifts { at }

with test_tabs, Darkroom = NoPaint {}

fn queue_of(tab: BrowserTab, name: Str) -> List<Text> {
  tab.texts(css(".recorder.of-{name} .title"))
}

test "the cards show what is on board, and when each recorder will overflow" {
  tab = open_paused()
  expect tab.texts(css(".used")) == [240, 300, 220, 360, 260].map(capacity => "174 / {capacity} MB")
  expect tab.attribute(css(".of-squall .gauge div"), "style") is some(style)
    and style.contains("58%")
  expect tab.texts(css(".of-petrel .words small")) == ["★★★ 36/54", "★ 0/24", "★★★ 0/96"]
  expect tab.texts(css(".prediction b"))
    == ["03:13", "00:06", "23:27", "02:37", "23:58"].map(time => "Overflows at {time}")
  expect tab.texts(css(".of-ember .prediction small")) == ["No room for Tinder Flats ★★"]
}

test "a jam brings each overflow forward to the first picture that doesn't fit" {
  tab = open_paused()
  tab.click("Jam the dish")
  expect tab.texts(css(".prediction b"))
    == ["23:52", "00:06", "23:27", "00:37", "23:12"].map(time => "Overflows at {time}")
}

test "a file that is sent first is the next to come down" {
  set_time_limit(120s)
  tab = open_paused()
  tab.click("Send Windward Cays first")
  expect queue_of(tab, "petrel") == ["Windward Cays", "Amber Shoals", "Mako Strait"]
  expect tab.is_disabled("Send Windward Cays first")
  play_for(tab, 1s)
  expect tab.texts(css(".downlink h2")) == ["Windward Cays ★★★"] and tab.is_visible("84 unsent")
}

test "a file can be dragged up its queue" {
  set_time_limit(120s)
  tab = open_paused()
  tab.drag(css(".title", text: "Windward Cays"), css(".title", text: "Mako Strait"))
  expect queue_of(tab, "petrel") == ["Amber Shoals", "Windward Cays", "Mako Strait"]
}

test "any file opens to a full map" {
  set_time_limit(120s)
  tab = open_paused()
  tab.click("Open Walrus Gate")
  expect tab.count(css("dialog .unsent")) == 96
  tab.click("Close")
  expect tab.count(css("dialog")) == 0
}

test "a recorder that has been emptied says so" {
  tab = open_paused()
  skip_passes(tab, 2)
  expect tab.texts(css(".of-petrel .used")) == ["0 / 240 MB"]
    and tab.is_visible("Nothing on board.")
}

test "a recorder that the plan keeps safe says how long it would last by itself" {
  set_time_limit(120s)
  tab = open_paused()
  skip_passes(tab, 8)

  // Barley has 44 MB free. That holds Tillers Reach, but not the picture after it.
  expect tab.texts(css(".of-barley .used")) == ["216 / 260 MB"]
  expect tab.texts(css(".of-barley .prediction > *"))
    == ["No overflow ahead on this plan", "Without the dish, overflows at 01:27"]
}

test "a recorder that would last until dawn without the dish says so" {
  set_time_limit(120s)
  tab = open_at(at(5 * 60 + 25))
  for (name, used) in [("petrel", "204 / 240 MB"), ("floe", "270 / 360 MB")] {
    expect tab.texts(css(".of-{name} .used")) == [used]
    expect tab.texts(css(".of-{name} .prediction > *"))
      == ["No overflow ahead on this plan", "It has room for the rest of the night"]
  }
}

test "a file that is cleared while it is being moved leaves the queue in order" {
  set_time_limit(120s)
  tab = open_paused()
  tab.click("Play")
  tab.press_in("Move Amber Shoals", "space")
  tab.press("down")
  expect tab.has_text(css(".recorder.of-petrel"), "Amber Shoals is 2 of 3")
  wait(5s)
  tab.press("space")
  expect queue_of(tab, "petrel") == ["Windward Cays"] and tab.is_visible("2 home and 0 lost so far")
}

test "after dawn, a queue is still listed but offers no move" {
  set_time_limit(120s)
  tab = open_at(4320)
  tab.click("Look around")
  expect queue_of(tab, "petrel") == ["Halcyon Bay", "Tolla Reef", "Port Sable"]
  expect tab.count("Move Halcyon Bay") == 0
}
