import ./helpers { drive, load, pause, question_of }
import ./rules { Rules, invented }

test "crediting a short pause is told from the other slips" {
  // Now is minute 220. Wheel time has 60 left, and work time 105.
  question = question_of([drive(120), pause(10), drive(60), load(30)])
  expect judge(question, 280) == :right
  expect judge(question, 220 + 180) == :slipped(:credited_pause(1))
  expect judge(question, 220 + 105) == :slipped(:overlooked(:wheel, :work))
  expect judge(question, 281) == :unexplained
  expect judge(question, 279) == :unexplained
  expect skills_tested(question) == [:short_pauses, :wheel]
}

test "a split in the wrong order is a short pause credited" {
  question = question_of([drive(60), pause(25), drive(70), pause(15), drive(30), load(10)])
  expect question.answer() == 210 + 80
  expect judge(question, 210 + 210) == :slipped(:credited_pause(3))
}

test "forgetting a split break stops the driver early" {
  question = question_of([drive(60), pause(15), drive(50), pause(25), drive(40), load(10)])
  expect question.answer() == 200 + 200
  expect judge(question, 200 + 90) == :slipped(:missed_split(3))
}

test "someone who thinks that a limit has already passed marks now" {
  question = question_of([drive(150), pause(15), drive(80), pause(25), drive(40), load(10)])
  expect judge(question, 320) == :slipped(:missed_split(3))
}

test "loading is only taken for a break if it's as long as one" {
  expect judge(question_of([drive(100), load(40)]), 140 + 240) == :slipped(:credited_loading(1))
  expect judge(question_of([drive(100), load(39)]), 139 + 240) == :unexplained
}

test "a pause before the last break is no trap" {
  question = question_of([drive(60), pause(10), drive(60), pause(40)])
  expect not skills_tested(question).has(:short_pauses)
}

test "leaving pauses out of the shift is a slip about the shift" {
  question = question_of([load(300), pause(45), load(200), pause(50)])
  expect judge(question, 720 + 95) == :slipped(:stopped_shift_clock)
  expect judge(question, 595 + 240) == :slipped(:overlooked(:shift, :wheel))
  expect skills_tested(question) == [:shift]
}

test "nothing is blamed when two skills lead to the same minute" {
  // Crediting the last pause leaves daily driving as the first limit, with 130 minutes to go.
  question = question_of([drive(200), pause(40), drive(180), pause(10)])
  expect judge(question, 430 + 130) == :unclear([:credited_pause(3), :overlooked(:wheel, :daily)])
  expect not exposes(question, :short_pauses)
}

test "a limit that's switched off can't be the one that she watched" {
  rules = Rules { ..invented, work: none }
  question = question_of([drive(120), pause(10), drive(60), load(30)], rules: rules)
  expect judge(question, 220 + 105) == :unexplained
}
