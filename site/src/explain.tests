import ./helpers { drive, load, pause, question_of }
import ./rules { Rules, invented }

test "a short pause is explained by what it fell short of" {
  question = question_of([drive(30), pause(10), drive(30), pause(25), drive(30), pause(20)])
  expect why_too_short(question, 1)
    == "It's 30 min short of a break, and too short even to start a split."
  expect why_too_short(question, 3) == "It's 15 min short of a break, and only starts a split."
  expect why_too_short(question, 5)
    == "It's 20 min short of a break, and the second part of a split needs 25 min."
  no_splits = question_of([drive(30), pause(25)], rules: Rules { ..invented, split: none })
  expect why_too_short(no_splits, 1) == "It's 15 min short of a break."
}

test "a missed split names both of its parts" {
  question = question_of([drive(60), pause(15), drive(30), pause(5), drive(15), pause(25)])
  expect slip_detail(question, :missed_split(5))
    == "Your minute follows if split breaks don't count. But the 15 min pause at 07:00 and the 25 min pause at 08:05 together make a break."
}

// The leg is two hours long, and both numbers are minutes from now.
fn leg_words(left: Int, marked: Int) -> Text {
  question = question_of([drive(240 - left), load(10)])
  leg(question, question.day.now() + marked)
}

test "the leg is judged by the answer, and the decision by the mark" {
  expect leg_words(120, 120) == "The leg to Harlow fits, to the minute."
  expect leg_words(150, 125) == "The leg to Harlow fits, with 30 min to spare."
  expect leg_words(150, 119) == "You'd have held back a leg to Harlow that fits."
  expect leg_words(100, 130) == "You'd have sent Ana out, to be stranded 20 min short of Harlow."
  expect leg_words(100, 110) == "The leg to Harlow is 20 min too long."
}

test "limits that tie are all named" {
  expect first_limit(question_of([drive(100), load(75)]))
    == "Several limits are reached together: wheel time and work time, each with 2h20 left."
}

test "after two splits, the one that's named is the last" {
  question =
    question_of([pause(15), drive(30), pause(25), drive(30), pause(20), drive(30), pause(30)])
  expect slip_detail(question, :missed_split(6))
    == "Your minute follows if split breaks don't count. But the 20 min pause at 07:40 and the 30 min pause at 08:30 together make a break."
}

test reason {
  :no_skill         => none
  :chosen(:loading) => "Built for long loading, as you asked"
  :in_turn(:daily)  => "Built to test daily driving"
}
