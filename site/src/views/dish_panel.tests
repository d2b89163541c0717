import test_tabs { BrowserTab, css }
import ../drawing/darkroom { Darkroom }
import ../drawing/space { Bearing }
import ../operator {
  NoPaint, heading_on, open_at, open_paused, outlook_on, play_for, skip_passes, time_on, wait_until,
}
import ../rules/night { Night, dawn, shift_start }
import ../rules/shifts { at }

with test_tabs, Darkroom = NoPaint {}

test "the instruments and the sky show where Petrel is" {
  tab = open_paused()
  expect tab.is_visible("Locked on Petrel")

  // At 17.3 degrees in clear air, the signal is 44 + 54 * 17.3 / 30.
  expect tab.texts(css(".instruments dd")) == ["105°", "17°", "Clear", "75%"]
  expect tab.texts(css(".spacecraft")) == ["Petrel 75%"] and tab.count(css(".beam")) == 1
  expect tab.attribute(css(".spacecraft"), "transform") == "translate(568.5 171.9)"
}

test "nothing is heard while the dish turns to the next satellite" {
  tab = open_paused()
  skip_passes(tab, 2)
  expect tab.is_visible("Turning to Floe") and tab.texts(css(".signal")) == ["0%"]
  expect tab.count(css(".spacecraft")) == 2 and tab.count(css(".beam")) == 0
  play_for(tab, 3s)
  expect tab.is_visible("Locked on Floe")
  expect tab.count(css(".beam")) == 1 and tab.count(css(".of-floe .beam")) == 1
}

test "rain weakens the signal" {
  tab = open_paused()
  expect tab.count(css(".rain")) == 0
  skip_passes(tab, 3)

  // Rain of 45% takes 31 from the 53 that a clear horizon gives.
  expect tab.texts(css(".instruments dd"))[1..] == ["5°", "Rain", "22%"]
  expect tab.count(css(".rain")) == 1
}

test "a jammed dish stays put until it is freed" {
  tab = open_paused()
  tab.click("Jam the dish")
  play_for(tab, 3s)
  expect tab.is_visible("Jammed, and Petrel is sending to nobody")
  expect tab.texts(css(".instruments dd")) == ["105°", "17°", "Clear", "0%"]
  tab.click("Free the dish")
  play_for(tab, 2s)
  expect tab.is_visible("Locked on Petrel")
}

test "a dish that is freed says so, and has to turn before it locks on again" {
  set_time_limit(120s)
  tab = open_paused()
  tab.click("Jam the dish")
  play_for(tab, 2s)
  expect time_on(tab) == "22:05:00"
  expect outlook_on(tab)
    == "If the dish stays jammed: 0 home, 30 lost to overflow, 26 still on board"
  tab.click("Free the dish")
  expect heading_on(tab) == "Freed"
  expect outlook_on(tab) == "By 04:00 on this plan: 36 home, 7 lost to overflow, 13 still on board"
  tab.set_frame_rate(12)
  tab.click("Play")
  for (time, heading) in [
    ("22:05:05", "Turning to Petrel"), ("22:05:25", "Turning to Petrel"),
    ("22:05:30", "Locked on Petrel"),
  ] {
    wait_until(tab, time)
    expect heading_on(tab) == heading
  }
}

test "the dish waits at the horizon for a satellite to rise, and hears nothing yet" {
  tab = open_at(at(43, second: 30))
  expect heading_on(tab) == "Waiting for Barley to rise" and tab.count(css(".beam")) == 0
  expect tab.texts(css(".instruments dd")) == ["144°", "5°", "Rain", "0%"]
}

test "light rain and heavy rain have their own names" {
  set_time_limit(120s)
  (now, weather) = each((at(30), "Drizzle"), (at(2 * 60 + 20), "Downpour"))
  expect open_at(now).texts(css(".instruments dd"))[2] == weather
}

test "a satellite with no files isn't said to be sending into a jam" {
  set_time_limit(120s)
  tab = open_at(135)
  expect time_on(tab) == "22:11:15" and heading_on(tab) == "Petrel has nothing left to send"
  tab.click("Jam the dish")
  expect heading_on(tab) == "Jammed"
  play_for(tab, 1500ms)
  expect time_on(tab) == "22:12:00" and heading_on(tab) == "Jammed"
}

test "a satellite is said to be sending into a jam only until its last piece has gone" {
  set_time_limit(120s)
  tab = open_paused()
  tab.click("Jam the dish")
  expect heading_on(tab) == "Jammed, and Petrel is sending to nobody"
  tab.set_frame_rate(8)
  tab.click("Play")
  wait_until(tab, "22:08:55")
  expect heading_on(tab) == "Jammed, and Petrel is sending to nobody"
  expect tab.count(css(".of-petrel .unsent")) == 2
  wait_until(tab, "22:09:00")
  expect heading_on(tab) == "Jammed" and tab.count(css(".of-petrel :is(.unsent, .requested)")) == 0
  expect ["Amber Shoals", "Mako Strait", "Windward Cays"].map(
    title => tab.count(css("[aria-label='Open {title}'] .missing"))
  ) == [18, 24, 96]
}

// Floe sets at tick 226, with pieces still unsent.
test "a satellite is said to be sending into a jam only until it sets" {
  set_time_limit(120s)
  (now, heading) = each((225, "Jammed, and Floe is sending to nobody"), (226, "Jammed"))
  tab = open_at(now, orders: [(220, :jam)])
  expect heading_on(tab) == heading and tab.count(css(".of-floe .unsent")) > 0
}

test "the dish is shown hearing a satellite until it sets, and no longer" {
  set_time_limit(120s)
  pass = Night(1).passes[each(1, 4)]
  has_set = each(false, true)
  tab = open_at(pass.sets() - if has_set { 0 } else { 1 })
  name = pass.satellite.title
  expect heading_on(tab) == if has_set { "{name} has set" } else { "Locked on {name}" }
  expect (tab.texts(css(".signal")) == ["0%"]) == has_set
    and (tab.count(css(".beam")) == 0) == has_set
}

test "a satellite that sets with an empty recorder is still said to have nothing left" {
  tab = open_at(Night(1).passes[0].sets())
  expect heading_on(tab) == "Petrel has nothing left to send" and tab.count(css(".beam")) == 0
}

test "at dawn the shift is over, even for a jammed dish" {
  expect heading_on(open_at(dawn, orders: [(shift_start, :jam)])) == "The shift is over"
}

test "the clock hurries under an empty sky, and slows down before the next pass" {
  set_time_limit(120s)
  tab = open_paused()
  skip_passes(tab, 2)
  play_for(tab, 23s)
  expect tab.is_visible("Empty sky, so the clock hurries")
  play_for(tab, 3s)
  expect time_on(tab).starts_with("22:42") and tab.is_visible("Turning to Barley")
}

test "the operator is told when the dish is wasted on an empty recorder" {
  set_time_limit(120s)
  tab = open_paused()
  play_for(tab, 16s)
  expect tab.is_visible("Petrel has nothing left to send")
}

test "the dish is drawn pointing along the beam" {
  tab = open_paused()
  feed = css(".antenna .lamp[r='3.2']")
  (x, y) =
    (tab.attribute(feed, "cx")?.to_float() else 0.0, tab.attribute(feed, "cy")?.to_float() else 0.0)
  expect x > 320.0 and ((y - 286.0) / (x - 320.0)).is_near((171.9 - 286.0) / (568.5 - 320.0), 0.001)
}

// Returns the moment, in the first 30 nights, at which a satellite is drawn highest.
fn highest_moment() -> (Int, Int) {
  var best = (1, shift_start), top = 1000.0
  for number in 1..=30 {
    for pass in Night(number).passes {
      for place, aim in pass.track {
        y = Bearing.of(aim).on_screen().y
        if y < top and pass.rises + place >= shift_start {
          (best, top) = ((number, pass.rises + place + 1), y)
        }
      }
    }
  }

  best
}

test "satellites' labels stay below the heading and its button" {
  set_time_limit(120s)
  (night_number, now) = each((1, 150), highest_moment())
  tab = open_at(now, night_number: night_number)
  labels = tab.texts(css(".spacecraft text"))
  expect not labels.is_empty()
  for width in [320, 390, 820, 1100, 1440, 1920] {
    tab.resize(width, 900)
    heading = tab.bounding_box(css(".dish-panel header"))
    for label in labels {
      expect tab.bounding_box(css(".spacecraft text", text: label)).y >= heading.y + heading.height
    }
  }
}
