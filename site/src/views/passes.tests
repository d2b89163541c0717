import test_tabs { BrowserTab, css, wait }
import ../drawing/darkroom { Darkroom }
import ../operator {
  NoPaint, hand_over, log_on, open_at, open_paused, open_saved, play_for, skip_passes, time_on,
  tips_on, wait_until,
}
import ../rules/night
import ../rules/tally { Tally }
import ../rules/watch { Watch }

with test_tabs, Darkroom = NoPaint {}

fn stars_in(tab: BrowserTab, selector: Str) -> Int {
  tab.texts(css(selector))[0].replace("★", "").replace("−", "-").to_int()
    else panic("it isn't a score")
}

fn forecast_on(tab: BrowserTab) -> Int { stars_in(tab, ".scores div:nth-child(2) dd") }

// Petrel is up from tick 21 to 158, Floe from 89 to 226, and Ember from 165 to 298.
test "the charts show who has the dish, with a turn between them" {
  tab = open_paused()
  expect tab.texts(css(".pass p small"))
    == ["56° high, gets 11 min 25 s", "55° high, gets 5 min", "44° high, gets 4 min 55 s"]
  expect tab.attribute(css(".pass.of-floe .turning"), "d") == "M158 -14H166"
  served = tab.attribute(css(".pass.of-floe .served"), "points") else ""
  expect served.starts_with("166,0 166,-98 ") and served.ends_with(" 226,-53 226,0")
}

test "giving a pass away changes the forecast by what its button says, and can be taken back" {
  tab = open_paused()
  gain = stars_in(tab, ".pass.of-floe .give b")
  tab.click(css(".pass.of-floe .give"))
  expect gain != 0 and forecast_on(tab) == 48 + gain
  expect tab.texts(css(".pass.of-petrel p small")) == ["56° high, gets 5 min 40 s"]
  expect tab.texts(css(".pass.of-floe .standing")) == ["Has priority"]
  expect stars_in(tab, ".pass.of-petrel .give b") == -gain
  tab.click(css(".pass.of-petrel .give"))
  expect forecast_on(tab) == 48
}

test "a pass can be given away halfway through, and the night ends as that was forecast" {
  set_time_limit(120s)
  tab = open_paused()
  play_for(tab, 8s)
  gain = stars_in(tab, ".pass.of-floe .give b")
  tab.click(css(".pass.of-floe .give"))
  play_for(tab, 500ms)
  expect tab.is_visible("Turning to Floe")
  skip_passes(tab, 19)
  expect gain > 0 and stars_in(tab, ".scores dd") == 48 + gain
}

test "a pass that has set can't be given the dish" {
  tab = open_paused()
  skip_passes(tab, 3)
  tab.click("Earlier passes")
  expect tab.texts(css(".standing")) == ["Has set", "Has set", "Has set"]
  tab.click("Now")
  expect tab.texts(css(".passes h2")) == ["Passes 22:44–23:00"]
}

test "after looking ahead, the panel follows the clock again once that has caught up" {
  tab = open_paused()
  tab.click("Later passes")
  expect tab.texts(css(".pass .own")) == ["Barley", "Squall"]
  skip_passes(tab, 5)
  expect tab.texts(css(".passes h2")) == ["Passes 23:35–23:57"]
}

test "a button's tip says how many pictures will be lost after it is pressed" {
  tab = open_paused()
  tab.hover(css(".pass.of-ember .give"))
  wait(1s)
  tip = tips_on(tab).join("")
  expect tab.attribute(css(".pass.of-ember .give"), "aria-description") == tip
  tab.click(css(".pass.of-ember .give"))
  lost = tab.count(css(".overflow"))
  expect lost != 7 and tip == "Pictures lost by dawn: {lost} if you do, 7 if you don't"
}

fn expect_give_to_floe(tab: BrowserTab, stars: Str, lost: Int) {
  expect tab.texts(css(".of-floe .give")) == ["Give to Floe {stars}"]
  expect tips_on(tab) == ["Pictures lost by dawn: {lost} if you do, 7 if you don't"]
}

test "a Give's tip keeps up with the clock while the button has the focus" {
  set_time_limit(120s)
  tab = open_at(95)
  tab.set_frame_rate(12)
  tab.click("Play")
  wait_until(tab, "22:08:00")
  tab.focus("Hand over to Floe")
  tab.press("shift+tab")
  for (time, stars, lost) in [
    ("22:08:00", "+4★", 6), ("22:08:10", "+1★", 7), ("22:08:25", "+4★", 6), ("22:09:40", "+0★", 7),
  ] {
    wait_until(tab, time)
    expect_give_to_floe(tab, stars, lost)
  }
}

test "a Give's tip keeps up with the clock while the mouse rests on the button" {
  set_time_limit(120s)
  tab = open_at(80)
  tab.set_frame_rate(12)
  tab.click("Play")
  tab.hover(css(".of-floe .give"))
  wait_until(tab, "22:07:00")
  expect_give_to_floe(tab, "+1★", 7)
  wait_until(tab, "22:08:25")
  expect_give_to_floe(tab, "+4★", 6)
}

fn played_out(take watch: Watch) -> Tally {
  watch.advance_to(night.dawn)
  Tally.of(watch.station.recorders)
}

test "on every tick, a Give's stars and tip are what pressing it then would come to" {
  set_time_limit(120s)
  var watch = Watch(each(1, 2, 3, 4))
  is_by_mouse = watch.night.number % 2 == 0
  pass = watch.night.passes[1]
  watch.advance_to(pass.rises)
  tab = open_at(watch.now(), night_number: watch.night.number)
  tab.set_frame_rate(12)
  tab.click("Play")
  give = css(".of-{pass.satellite.name} .give")
  if is_by_mouse {
    tab.hover(give)
  } else {
    tab.focus("Hand over to {pass.satellite.title}")
    tab.press("shift+tab")
  }

  if_not = played_out(watch)
  for tick in watch.now() + 3..min(watch.now() + 15, watch.night.passes[0].sets()) {
    wait_until(tab, ticks.to_the_second(tick))
    watch.advance_to(tick)
    var given = copy watch
    expect given.order(:give(pass.id))
    if_so = played_out(given)
    expect stars_in(tab, ".of-{pass.satellite.name} .give b") == if_so.score - if_not.score
    expect tips_on(tab)
      == ["Pictures lost by dawn: {if_so.lost} if you do, {if_not.lost} if you don't"]
  }
}

test "on another night, after other orders, a pass given far ahead scores what its button said" {
  set_time_limit(120s)
  tab = open_at(140, orders: [(50, :give(1)), (90, :jam), (130, :free)], night_number: 7)
  for _ in 0..2 { tab.click("Later passes") }
  (before, gain) = (forecast_on(tab), stars_in(tab, ".pass:last-of-type .give b"))
  tab.click(css(".pass:last-of-type .give"))
  expect tab.is_visible("Night 7") and gain != 0 and forecast_on(tab) == before + gain
  while not tab.is_disabled("Skip to the next pass") { skip_passes(tab, 1) }
  expect stars_in(tab, ".final-score") == before + gain
}

fn waiting_on(tab: BrowserTab) -> List<Text> { tab.texts(css(".waiting > div")) }

fn handovers_logged(tab: BrowserTab) -> List<Text> {
  log_on(tab).filter(line => line.contains("hand over"))
}

test "a row names its handover and marks its moment, and a reload keeps it" {
  set_time_limit(120s)
  tab = open_paused()
  expect tab.texts(css(".pass.of-petrel .standing")) == ["Has priority"]
  hand_over(tab, "Floe", "22:09")
  tab.reload()
  tab.set_frame_rate(4)
  expect waiting_on(tab) == ["Handover at 22:09 Will happen at 22:09:00"]
  expect tab.attribute(css(".pass.of-floe .handover"), "d") == "M108 0V-108"
  expect tab.attribute(css(".pass.of-floe .turning"), "d") == "M108 -14H115"
  expect tab.count(css(".standing")) == 0 and stars_in(tab, ".pass.of-petrel .give b") == 0
  skip_passes(tab, 20)
  expect stars_in(tab, ".final-score") == 52
}

test "a row says when a recorder will be empty, or that the handover will lapse" {
  set_time_limit(120s)
  tab = open_paused()
  hand_over(tab, "Floe", "When Petrel is empty")
  expect waiting_on(tab) == ["Handover when Petrel is empty Will happen at 22:10:50"]
  expect tab.count(css(".handover")) == 1
  play_for(tab, 8s)
  expect time_on(tab) == "22:08:00"
  tab.click("Jam the dish")
  play_for(tab, 2s)
  tab.click("Free the dish")
  expect waiting_on(tab) == ["Handover when Petrel is empty Will lapse at 22:13:10"]
  expect tab.count(css(".handover")) == 0
  expect tab.texts(css(".pass.of-petrel .standing")) == ["Has priority"]
  skip_passes(tab, 1)
  expect waiting_on(tab).is_empty()
  expect handovers_logged(tab)
    == ["22:13 | Floe | Handover | Lapsed: hand over when Petrel is empty"]
}

test "Cancel changes the forecast by what it says" {
  set_time_limit(120s)
  tab = open_paused()
  tab.click("Later passes")
  hand_over(tab, "Squall", "22:52")
  expect forecast_on(tab) == 46
  tab.click("Cancel the handover to Squall +2★")
  expect forecast_on(tab) == 48 and waiting_on(tab).is_empty()
  expect tab.texts(css(".pass.of-barley .standing")) == ["Has priority"]
  expect tab.texts(css(".pass.of-barley p small"))[0].ends_with("gets 10 min 35 s")
  expect handovers_logged(tab) == [
    "22:04 | Squall | Order | Canceled: hand over to its 22:49 pass",
    "22:04 | Squall | Order | Planned: hand over at 22:52",
  ]
}

test "a handover is logged on time during a jam, and the dish turns once it is freed" {
  set_time_limit(120s)
  tab = open_paused()
  hand_over(tab, "Floe", "22:09")
  play_for(tab, 9s)
  tab.click("Jam the dish")
  pointing = tab.texts(css(".instruments dd"))[..2].map(angle => angle)
  play_for(tab, 3s)
  expect time_on(tab) == "22:10:00" and tab.texts(css(".instruments dd"))[..2] == pointing
  expect handovers_logged(tab)[0] == "22:09 | Floe | Handover | Happened: hand over at 22:09"
  tab.click("Free the dish")
  play_for(tab, 1s)
  expect time_on(tab) == "22:10:30" and tab.is_visible("Turning to Floe")
  play_for(tab, 250ms)
  expect tab.is_visible("Locked on Floe")
}

test "a Give gains nothing before a handover that outranks it, and does once that has happened" {
  set_time_limit(120s)
  tab = open_paused()
  hand_over(tab, "Floe", "22:09")
  expect tab.is_visible("Give to Ember +0★") and tab.count(css(".cancel")) == 1
  play_for(tab, 10s)
  expect time_on(tab) == "22:09:00" and tab.count(css(".cancel")) == 0
  tab.click("Hand over to Floe")
  expect tab.texts(css(".cue"))[0] == "22:10"
  tab.click("Close")
  tab.click("Give to Ember +1★")
  expect forecast_on(tab) == 53
}

test "a save from before handovers opens as it was, with none waiting" {
  set_time_limit(120s)
  tab = open_saved(
    `{"night_number":1,"now":720,"orders":[{"tick":48,"order":{"give":1}},{"tick":168,"order":{"give":2}},{"tick":180,"order":"jam"},{"tick":192,"order":"free"},{"tick":480,"order":{"give":4}}]}`
  )
  expect time_on(tab) == "23:00:00" and tab.texts(css(".scores dd")) == ["9★", "60★", "48★"]
  expect waiting_on(tab).is_empty()
}
