import test_tabs { css }
import ../drawing/darkroom { Darkroom }
import ../operator { NoPaint, log_on, open_paused, play_for }

with test_tabs, Darkroom = NoPaint {}

test "the log lists requests and orders, with the newest first" {
  set_time_limit(120s)
  tab = open_paused()
  play_for(tab, 2s)
  tab.click(css(".pass.of-ember .give"))
  tab.click("Jam the dish")
  expect log_on(tab)[..3] == [
    "22:05 | Dish | Order | Jammed",
    "22:05 | Ember | Order | Given its 22:13 pass",
    "22:04 | Petrel | Repeat | Amber Shoals: 1–2, 7–11, 14, 19–20, 22, 28, 32, 34, 37, 45–46, 54",
  ]
}

test "a new night's log opens at its newest lines" {
  set_time_limit(120s)
  tab = open_paused()
  tab.click("Next page")
  tab.click("Night 1")
  tab.click("Next night")
  tab.click("Start night 2")
  tab.click("Jam the dish")
  expect log_on(tab)[0] == "22:04 | Dish | Order | Jammed"
}
