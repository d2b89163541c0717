import test_tabs { BrowserTab, css }
import ../drawing/darkroom { Darkroom }
import ../operator { NoPaint, open_paused, open_saved, play_for, skip_passes }

with test_tabs, Darkroom = NoPaint {}

fn stars_in(tab: BrowserTab, selector: Str) -> Int {
  tab.texts(css(selector))[0].replace("★", "").replace("−", "-").to_int()
    else panic("it isn't a score")
}

fn forecast_on(tab: BrowserTab) -> Int { stars_in(tab, ".scores div:nth-child(2) dd") }

// Petrel is up from tick 21 to 158, Floe from 89 to 226, and Ember from 165 to 298.
test "the charts show who has the dish, with a turn between them" {
  tab = open_paused()
  expect tab.texts(css(".pass p small"))
    == ["56° high, gets 11 min 25 s", "55° high, gets 5 min", "44° high, gets 4 min 55 s"]
  expect tab.attribute(css(".pass.of-floe .turning"), "d") == "M158 -14H166"
  served = tab.attribute(css(".pass.of-floe .served"), "points") else ""
  expect served.starts_with("166,0 166,-98 ") and served.ends_with(" 226,-53 226,0")
}

test "giving a pass away changes the forecast by what its button says, and can be taken back" {
  tab = open_paused()
  gain = stars_in(tab, ".pass.of-floe .give b")
  tab.click(css(".pass.of-floe .give"))
  expect gain != 0 and forecast_on(tab) == 48 + gain
  expect tab.texts(css(".pass.of-petrel p small")) == ["56° high, gets 5 min 40 s"]
  expect tab.texts(css(".pass.of-floe .standing")) == ["Has priority"]
  expect stars_in(tab, ".pass.of-petrel .give b") == -gain
  tab.click(css(".pass.of-petrel .give"))
  expect forecast_on(tab) == 48
}

test "a pass can be given away halfway through, and the night ends as that was forecast" {
  set_time_limit(120s)
  tab = open_paused()
  play_for(tab, 8s)
  gain = stars_in(tab, ".pass.of-floe .give b")
  tab.click(css(".pass.of-floe .give"))
  play_for(tab, 500ms)
  expect tab.is_visible("Turning to Floe")
  skip_passes(tab, 19)
  expect gain > 0 and stars_in(tab, ".scores dd") == 48 + gain
}

test "a pass that has set can't be given the dish" {
  tab = open_paused()
  skip_passes(tab, 3)
  tab.click("Earlier passes")
  expect tab.texts(css(".standing")) == ["Has set", "Has set", "Has set"]
  tab.click("Now")
  expect tab.texts(css(".passes h2")) == ["Passes 22:44–23:00"]
}

test "after looking ahead, the panel follows the clock again once that has caught up" {
  tab = open_paused()
  tab.click("Later passes")
  expect tab.texts(css(".pass .own")) == ["Barley", "Squall"]
  skip_passes(tab, 5)
  expect tab.texts(css(".passes h2")) == ["Passes 23:35–23:57"]
}

test "a button's tip says how many pictures will be lost after it is pressed" {
  tab = open_paused()
  tip = tab.attribute(css(".pass.of-ember .give"), "data-tip")
  tab.click(css(".pass.of-ember .give"))
  lost = tab.count(css(".overflow"))
  expect lost != 7 and tip == "Pictures lost by dawn: {lost} if you do, 7 if you don't"
}

test "on another night, after other orders, a pass given far ahead scores what its button said" {
  set_time_limit(120s)
  orders = `[{"tick":50,"order":{"give":1}},{"tick":90,"order":"jam"},{"tick":130,"order":"free"}]`
  tab = open_saved("\{\"night_number\":7,\"now\":140,\"orders\":{orders}}")
  for _ in 0..2 { tab.click("Later passes") }
  (before, gain) = (forecast_on(tab), stars_in(tab, ".pass:last-of-type .give b"))
  tab.click(css(".pass:last-of-type .give"))
  expect tab.is_visible("Night 7") and gain != 0 and forecast_on(tab) == before + gain
  while not tab.is_disabled("Skip to the next pass") { skip_passes(tab, 1) }
  expect stars_in(tab, ".final-score") == before + gain
}
