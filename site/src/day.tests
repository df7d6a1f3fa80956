import json
import ./helpers { day_of, drive, load, pause }

fn is_read(spans: [Span]) -> Bool {
  saved = json.encode(day_of([])).replace("[]", json.encode<List<Span>>(spans))
  json.try_decode<Day>(saved) is not none
}

test "a saved day isn't read if it has two pauses in a row, which would look like one" {
  expect is_read([drive(60), pause(15), load(1), pause(25)])
  expect not is_read([drive(60), pause(15), pause(25)])
}

test "a saved day isn't read if its history is over 15 hours" {
  expect is_read([drive(60), pause(14 * 60)])
  expect not is_read([drive(61), pause(14 * 60)])
}
