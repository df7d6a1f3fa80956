import ./counters { Activity }
import ./day { length }
import ./helpers { day_of, drawn_spans, drive, load, pause, question_of, span_of }
import ./model
import ./rules { Rules, Split, invented }

test "a rest is a break's length, or a second part's if a first is waiting" {
  expect shortest(question_of([])) == 40
  expect shortest(question_of([drive(60), pause(14), load(10)])) == 40
  expect shortest(question_of([drive(60), pause(15), load(10)])) == 25
  expect shortest(question_of([pause(15), drive(60), pause(40), drive(10)])) == 40
  expect shortest(question_of([pause(15), drive(60)], rules: Rules { ..invented, split: none }))
    == 40
}

test "a rest lengthens a last pause, which can't be both parts of a split" {
  expect shortest(question_of([drive(60), pause(24)])) == 16
  expect shortest(question_of([drive(60), pause(39)])) == 1
  expect shortest(question_of([pause(15), drive(60), pause(24)])) == 1
  expect after(question_of([drive(60), pause(24)]), 16) == question_of([drive(60), pause(40)])
  expect after(question_of([pause(24), load(5)]), 25)
    == question_of([pause(24), load(5), pause(25)])
}

test "a second part can be shorter than the first" {
  rules = Rules { ..invented, split: Split { first: 30, second: 10 } }
  expect shortest(question_of([pause(30), drive(60)], rules: rules)) == 10
  expect shortest(question_of([drive(60), pause(30)], rules: rules)) == 10
  expect shortest(question_of([drive(60), pause(12)], rules: rules)) == 28
}

test "a history that ends in a break needs no rest" {
  expect shortest(question_of([drive(60), pause(each(40, 300))])) is none
  expect shortest(question_of([pause(15), drive(60), pause(25)])) is none
}

test "a rest can't reach the shift's limit, even on its last minute" {
  expect after(question_of([pause(600), drive(79)]), 40).answer() == 720
  expect after(question_of([pause(600), drive(80)]), 40) fails :reaches_shift
}

test "a rest can't take the history over 15 hours" {
  rules = Rules { ..invented, shift: each(none, some(960)) }
  expect after(question_of([pause(800), drive(60)], rules: rules), 40).day.now() == 900
  expect after(question_of([pause(800), drive(61)], rules: rules), 40) fails :too_long
}

type Minutes = Int where 1 <= it <= 120

test "rests agree with the plain model" (drawn: Rules, steps: List<(Activity, Minutes)>) {
  whole_day = drawn_spans(steps.map(step => span_of(step)), day.has_whole_spans)
  for size in 1..=whole_day.size {
    spans = whole_day[..size]
    for rules in [drawn, invented] {
      question = ask(rules, day_of(spans)) else continue
      expected = model.rested(rules, spans)
      expect (shortest(question) else 0) == length(expected) - length(spans)
      added = shortest(question) else continue
      if model.first_minute_at_a_limit(rules, expected) <= length(expected) {
        expect after(question, added) fails :reaches_shift
      } else if length(expected) > 15 * 60 {
        expect after(question, added) fails :too_long
      } else {
        expect after(question, added) == question_of(expected, rules: rules)
      }
    }
  }
}
