// Writes and reads times. A time of day has a colon and a length has an h, so that the two can't
// be confused.

const minutes_a_day = 24 * 60

// Such as "06:05". A minute that's past midnight wraps round.
pub fn time(minute: Int) -> Text {
  of_day = minute.floor_mod(minutes_a_day)
  "{(of_day / 60).zero_pad(2)}:{(of_day % 60).zero_pad(2)}"
}

// Such as "45 min", "4h" or "1h05".
pub fn length(minutes: Int) -> Text {
  if minutes < 60 { return "{minutes} min" }
  if minutes % 60 == 0 { "{minutes / 60}h" } else { "{minutes / 60}h{(minutes % 60).zero_pad(2)}" }
}

// The same, for where there's little room.
pub fn short_length(minutes: Int) -> Text { length(minutes).replace(" min", "m") }

// Reads a time of day as someone might type it: "13:50", "13.50", "1350" or "950".
pub fn read_time(text: Str) -> Int? {
  typed = text.trim().replace(".", ":")
  (hours, minutes) = match typed.cut(':') {
    (before, some(after)) => (before, after)
    _ if typed.size >= 3 and typed.bytes.all(byte => byte.is_digit()) =>
      (typed[..typed.size - 2], typed[typed.size - 2..])
    else => return none
  }

  if hours.size > 2 or minutes.size != 2 { return none }
  (hour, minute) = (try hours.parse_digits(10), try minutes.parse_digits(10))
  if hour < 24 and minute < 60 { hour * 60 + minute } else { none }
}

test "a time is read in each of its spellings, and nothing else is" {
  expect read_time(each("9:50", "09:50", " 9.50 ", "950", "0950")) == 590
  expect read_time(each("", "9", "95", "9:5", "24:00", "9:60", "-1:00", ":50", "9:50pm", "é5"))
    is none
}

test "every time reads back" {
  for minute in 0..minutes_a_day { expect read_time(time(minute)) == minute }
}

expect [time(365), time(1439), time(1450)] == ["06:05", "23:59", "00:10"]
expect [length(45), length(60), length(65), short_length(5)] == ["45 min", "1h", "1h05", "5m"]
