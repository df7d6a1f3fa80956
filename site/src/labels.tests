import ./counters
import ./day { Day, Leg, LegLength, TimeOfDay }
import ./drill { Drill }
import ./helpers { day_of, drawn_spans, drive, load, pause, question_of, span_of }
import ./question { ask }
import ./rules { Rules, invented }

// About the strip's width on a 360 px phone, and in a 1280 px window.
const phone = 500
const desk = 1370

fn texts_on(labels: Labels, shelf: Shelf) -> List<Text> {
  labels.placed
    .filter(label => label.shelf == shelf)
    .sorted_by(label => label.left)
    .map(label => label.text)
}

test "the first day has room for every label" {
  labels = lay_out(Drill().question, each(phone, desk), 550, true)
  expect not labels.is_crowded
  expect texts_on(labels, :top) == ["Now 12:00", "You 15:10"]
  expect texts_on(labels, :over(:driving)) == ["1h40", "1h20", "50m", "2h10 leg"]
  expect texts_on(labels, :bottom) == ["Break", "Part 1", "Stop 13:50"]
  expect texts_on(labels, :axis).size == 11
}

test "the longest span's label goes over its bar, the next under, and the next is left out" {
  question = question_of([drive(200), pause(5), load(1), pause(9), load(2), pause(7), drive(30)])
  labels = lay_out(question, phone, none, false)
  expect (texts_on(labels, :over(:pause)), texts_on(labels, :under(:pause))) == (["9m"], ["7m"])
  expect labels.find(:span(1)) is none and labels.is_crowded
}

test "a break's caption is kept before a short pause's" {
  question = question_of([drive(200), pause(2), load(1), pause(40)])
  expect texts_on(lay_out(question, desk, none, true), :bottom) == ["Short", "Break", "Stop 14:03"]
  expect texts_on(lay_out(question, phone, none, true), :bottom) == ["Break", "Stop 14:03"]
}

test "the hours thin out evenly by the clock, and that doesn't crowd the strip" {
  rules = Rules { ..invented, wheel: 480, work: none, shift: none }
  question = question_of([drive(400), load(500)], rules: rules)
  labels = lay_out(question, phone, none, false)
  expect texts_on(labels, :axis).join(" ") == "06 08 10 12 14 16 18 20 22 00 02 04"
  expect not labels.is_crowded
  expect texts_on(lay_out(question, desk, none, false), :axis).size == 24
}

type StripWidth = Int where 300 <= it <= 2000
type Minutes = Int where 1 <= it <= 200

test "on any day, the flags and the leg are labeled, and any other label is by its span or missed" (
  rules: Rules,
  clock_in: TimeOfDay,
  steps: List<(Activity, Minutes)>,
  leg: LegLength,
  strip_width: StripWidth,
  ahead: u16,
) {
  spans = drawn_spans(
    [drive(1)] + steps.map(step => span_of(step)),
    spans => day.has_whole_spans(spans) and ask(rules, day_of(spans)) is not none,
  )
  question = Question {
    rules,
    day: Day { ..day_of(spans), clock_in, leg: Leg { to: "Corby", minutes: leg } },
  }

  mark = min(question.day.now() + ahead, question.last_mark())
  labels = lay_out(question, strip_width, mark, true)
  expect [Subject.now, :mark, :stop, :leg].all(subject => labels.find(subject) is not none)
  var is_any_missing = false
  for index, span in question.day.spans {
    middle =
      strip_width * (2 * question.day.start_of(index) + span.minutes) / (2 * question.horizon())
    for subject in [Subject.span(index), :caption(index)] {
      if labels.find(subject) is some(label) {
        expect label.left <= middle <= label.left + label.width
      } else if subject is :span(_) or span.activity == :pause {
        is_any_missing = true
      }
    }
  }

  expect labels.is_crowded == is_any_missing
}
