import test_tabs { css, role, wait }
import ../drawing/darkroom { Darkroom }
import ../operator { NoPaint, log_on, open_at, open_paused, play_for }
import ../rules/night { dawn }
import ../rules/shifts { at }

with test_tabs, Darkroom = NoPaint {}

test "the log lists requests and orders, with the newest first" {
  set_time_limit(120s)
  tab = open_paused()
  play_for(tab, 2s)
  tab.click(css(".pass.of-ember .give"))
  tab.click("Jam the dish")
  expect log_on(tab)[..3] == [
    "22:05 | Dish | Order | Jammed",
    "22:05 | Ember | Order | Given its 22:13 pass",
    "22:04 | Petrel | Repeat | Amber Shoals: 1–2, 7–11, 14, 19–20, 22, 28, 32, 34, 37, 45–46, 54",
  ]
}

test "a new night's log opens at its newest lines" {
  set_time_limit(120s)
  tab = open_paused()
  tab.click("Next page")
  tab.click("Night 1")
  tab.click("Next night")
  tab.click("Start night 2")
  tab.click("Jam the dish")
  expect log_on(tab)[0] == "22:04 | Dish | Order | Jammed"
}

test "a search finds just one file's lines" {
  set_time_limit(120s)
  tab = open_at(at(7))
  tab.type("Search", "Amber Shoals")
  wait(1s)
  expect log_on(tab) == [
    "22:05 | Petrel | Cleared | Amber Shoals: all 54 pieces",
    "22:05 | Petrel | Repeat | Amber Shoals: 8",
    "22:04 | Petrel | Repeat | Amber Shoals: 1–2, 7–11, 14, 19–20, 22, 28, 32, 34, 37, 45–46, 54",
    "22:00 | Petrel | Recorded | Amber Shoals: 54 MB",
  ]
}

test "a filter finds just the night's overflows" {
  set_time_limit(120s)
  tab = open_at(dawn)
  tab.click("Look around")
  tab.click("Filter by Event")
  tab.click(role(:checkbox, "Overflow"))
  found = log_on(tab)
  expect found.map(line => line.first_bytes(5))
    == ["03:13", "02:37", "01:38", "01:21", "00:06", "23:58", "23:27"]
  expect found.first() == "03:13 | Petrel | Overflow | Point Verity: no room for 96 MB"
  expect found.last() == "23:27 | Ember | Overflow | Tinder Flats: no room for 96 MB"
}
