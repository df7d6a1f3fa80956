test "a length is read in each of its spellings, and nothing else is" {
  expect read_length(each("4h30", "4:30", "4 H 30 min", "270m", "270 min"), 60) == 270
  expect (read_length("4", 60), read_length("4", 1), read_length("4h", 1)) == (240, 4, 240)
  expect read_length(each("", "h", "4.5", "4h5", "4h60", "-4", "four", "99999999999999999"), 60)
    is none
}

test "a time is read in each of its spellings, and nothing else is" {
  expect read_time(each("9:50", "09:50", " 9.50 ", "950", "0950")) == 590
  expect read_time(each("", "9", "95", "9:5", "24:00", "9:60", "-1:00", ":50", "9:50pm", "é5"))
    is none
}

test "digits with a gap between them are never read as one number" (minutes: u8, gap: u8) {
  written = each(length(minutes), "{minutes}", time(minutes), time(minutes).replace(":", ""))
  for at in 1..written.size {
    if not written[at - 1].is_digit() or not written[at].is_digit() { continue }
    typed = "{written[..at]}{" ".repeat(1 + gap % 3)}{written[at..]}"
    expect read_length(typed, each(1, 60)) is none and read_time(typed) is none
  }
}

test "every time and length reads back" {
  for minute in 0..minutes_a_day {
    expect read_time(time(minute)) == minute and read_length(length(minute), 60) == minute
  }
}

expect [time(365), time(1439), time(1450)] == ["06:05", "23:59", "00:10"]
expect [length(45), length(60), length(65), short_length(5)] == ["45 min", "1h", "1h05", "5m"]
