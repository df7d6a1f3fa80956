// Writes and reads times. A time of day has a colon and a length has an h, so that the two can't
// be confused.

const minutes_a_day = 24 * 60

// Such as "06:05". A minute that's past midnight wraps round.
pub fn time(minute: Int) -> Text {
  of_day = minute.floor_mod(minutes_a_day)
  "{(of_day / 60).zero_pad(2)}:{(of_day % 60).zero_pad(2)}"
}

// Such as "45 min", "4h" or "1h05".
pub fn length(minutes: Int) -> Text {
  if minutes < 60 { return "{minutes} min" }
  if minutes % 60 == 0 { "{minutes / 60}h" } else { "{minutes / 60}h{(minutes % 60).zero_pad(2)}" }
}

// The same, for where there's little room.
pub fn short_length(minutes: Int) -> Text { length(minutes).replace(" min", "m") }

expect [time(365), time(1439), time(1450)] == ["06:05", "23:59", "00:10"]
expect [length(45), length(60), length(65), short_length(5)] == ["45 min", "1h", "1h05", "5m"]
