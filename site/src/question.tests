import ./counters { Activity }
import ./helpers { day_of, drawn_spans, drive, load, pause, question_of }
import ./model
import ./rules { invented }

test "each limit can be the one that comes first" {
  wheel = question_of([drive(100), load(20)])
  expect (wheel.answer(), wheel.first_limits()) == (120 + 140, [:wheel])
  work = question_of([drive(100), load(120)])
  expect (work.answer(), work.first_limits()) == (220 + 95, [:work])
  daily = question_of([drive(230), pause(40), drive(230), pause(40)])
  expect (daily.answer(), daily.first_limits()) == (540 + 50, [:daily])
  shift = question_of([load(300), pause(60), load(200), pause(60)])
  expect (shift.answer(), shift.first_limits()) == (720, [:shift])
}

test "limits can tie" {
  expect question_of([drive(100), load(75)]).first_limits() == [:wheel, :work]
}

test "a history that has touched a limit is refused, even if a break follows" {
  expect ask(invented, day_of([drive(239), pause(40)])) is not none
  expect ask(invented, day_of([drive(240), pause(40)])) is none
  expect ask(invented, day_of([drive(10), pause(710)])) is none
}

test "a leg fits if it ends on the very minute" {
  expect question_of([drive(120), load(10)]).leg_fits(250)
  expect not question_of([drive(120), load(10)]).leg_fits(249)
}

test "each pause is given its credit" {
  question = question_of([pause(10), load(50), pause(25), drive(9), pause(25), drive(9), pause(40)])
  expect question.credits()
    == [:nothing, :nothing, :first_part, :nothing, :second_part, :nothing, :full_break]
}

type Fives = Int where 1 <= it <= 24

test "questions and answers agree with the plain model" (
  drawn: Rules,
  steps: List<(Activity, Fives)>,
) {
  spans = drawn_spans(
    steps.map(((activity, fives)) => Span { activity, minutes: 5 * fives }),
    day.has_whole_spans,
  )
  for rules in [drawn, invented] {
    expected = model.first_minute_at_a_limit(rules, spans)
    answer = ask(rules, day_of(spans)).map(question => question.answer())
    expect answer == (if expected > length(spans) { some(expected) } else { none })
  }
}
