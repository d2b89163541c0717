// The station's time moves in ticks, which are counted from the start of the night.

pub const tick_seconds = 5
pub const per_minute = 60 / tick_seconds
pub const per_hour = 60 * per_minute
const first_hour = 22

// The seconds in the dish's rules are the ones that the clock shows.
claim per_minute * tick_seconds == 60 and per_hour * tick_seconds == 3600

// Returns the time of day, as in "22:07".
pub fn clock(tick: Int) -> Text {
  "{((first_hour + tick / per_hour) % 24).zero_pad(2)}:{(tick / per_minute % 60).zero_pad(2)}"
}

pub fn seconds(tick: Int) -> Text { (tick % per_minute * tick_seconds).zero_pad(2) }

pub fn to_the_second(tick: Int) -> Text { "{clock(tick)}:{seconds(tick)}" }

// Returns a length of time, as in "2 min 30 s".
pub fn length(count: Int) -> Text {
  (minutes, rest) = (count / per_minute, count % per_minute * tick_seconds)
  if minutes == 0 {
    "{rest} s"
  } else if rest == 0 {
    "{minutes} min"
  } else {
    "{minutes} min {rest} s"
  }
}

expect [0, 11, 12, 1439, 1440, 4320].map(clock)
  == ["22:00", "22:00", "22:01", "23:59", "00:00", "04:00"]

expect [0, 1, 23].map(seconds) == ["00", "05", "55"]
expect to_the_second(130) == "22:10:50"
expect [0, 3, 12, 30].map(length) == ["0 s", "15 s", "1 min", "2 min 30 s"]
