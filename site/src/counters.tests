import ./helpers { drive, load, pause }
import ./rules { invented }

// Wheel time, work time, daily driving and shift length at the end of the spans.
fn counts(spans: [Span], rules: Rules = invented) -> List<Int> {
  counters = Counters().at(rules, spans, spans.sum(span => Int(span.minutes)))
  Limit.all.map(limit => counters.count(limit))
}

test "loading is work, and never a break" {
  expect counts([drive(60), load(90), drive(10)]) == [70, 160, 70, 160]
}

test "a full break clears wheel and work time, and a minute less doesn't" {
  expect counts([drive(60), pause(40), drive(10)]) == [10, 10, 70, 110]
  expect counts([drive(60), pause(39), drive(10)]) == [70, 70, 70, 109]
}

test "a split break needs both parts, in order" {
  expect counts([drive(60), pause(15), drive(30), pause(25)]) == [0, 0, 90, 130]
  expect counts([drive(60), pause(14), drive(30), pause(25)]) == [90, 90, 90, 129]
  expect counts([drive(60), pause(15), drive(30), pause(24)]) == [90, 90, 90, 129]
  expect counts([drive(60), pause(25), drive(30), pause(15)]) == [90, 90, 90, 130]
}

test "a first part lasts through short pauses, and is used up by any break" {
  expect counts([pause(15), drive(30), pause(5), load(20), pause(25)]) == [0, 0, 30, 95]
  expect counts([pause(15), drive(30), pause(40), drive(20), pause(25)]) == [20, 20, 50, 130]
  expect counts([pause(15), drive(30), pause(25), drive(20), pause(25)]) == [20, 20, 50, 115]
}

test "parts count for nothing where split breaks are off" {
  rules = Rules { ..invented, split: none }
  expect counts([drive(60), pause(15), drive(30), pause(25)], rules: rules) == [90, 90, 90, 130]
}

test "a limit that's switched off has no say in what's left" {
  counters = Counters { wheel: 10, work: 10, daily: 500, shift: 700 }
  expect counters.least_left(invented) == 10
  expect counters.least_left(Rules { ..invented, daily: none }) == 20
  expect counters.least_left(Rules { ..invented, daily: none, shift: none }) == 230
}
