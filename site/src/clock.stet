// Writes and reads times. A time of day has a colon and a length has an h, so that the two can't
// be confused.
import ./book

pub const minutes_a_day = 24 * 60

// Such as "06:05". A minute that's past midnight wraps round.
pub fn time(minute: Int) -> Text {
  of_day = minute.floor_mod(minutes_a_day)
  "{(of_day / 60).zero_pad(2)}:{(of_day % 60).zero_pad(2)}"
}

// Such as "45 min", "4h" or "1h05".
pub fn length(minutes: Int) -> Text {
  if minutes < 60 { return "{minutes} min" }
  if minutes % 60 == 0 { "{minutes / 60}h" } else { "{minutes / 60}h{(minutes % 60).zero_pad(2)}" }
}

// The same, for where there's little room.
pub fn short_length(minutes: Int) -> Text { length(minutes).replace(" min", "m") }

// Reads a time of day as someone might type it: "13:50", "13.50", "1350" or "950".
pub fn read_time(text: Str) -> Int? {
  claim if result is some(minute) { 0 <= minute < book.minutes_a_day }

  typed = text.trim().replace(".", ":")
  (hours, minutes) = match typed.cut(':') {
    (before, some(after)) => (before, after)
    _ if typed.size >= 3 and typed.bytes.all(byte => byte.is_digit()) =>
      (typed[..typed.size - 2], typed[typed.size - 2..])
    else => return none
  }

  if hours.size > 2 or minutes.size != 2 { return none }
  (hour, minute) = (try hours.parse_digits(10), try minutes.parse_digits(10))
  if hour < 24 and minute < 60 { hour * 60 + minute } else { none }
}

pub proof fn a_time_reads_back(minute: Int) {
  claim read_time(time(minute)) == minute.floor_mod(book.minutes_a_day)
}

// Reads a length such as "4h30", "4:30", "4h" or "45 min". A bare number counts in `unit` minutes.
pub fn read_length(text: Str, unit: Int) -> Int? {
  typed = text.lower_ascii().trim().replace(":", "h")
  unitless = typed.strip_suffix("min") else typed.strip_suffix("m") else typed
  (before, after) = unitless.cut('h')
  (first, rest) = (before.trim(), after.map(it => it.trim()))
  if first.size > 4 { return none }
  number = try first.parse_digits(10)
  after_hours = rest else return if unitless == typed { number * unit } else { number }
  if after_hours.is_empty() { return number * 60 }
  minutes = try after_hours.parse_digits(10)
  if after_hours.size == 2 and minutes < 60 { number * 60 + minutes } else { none }
}
