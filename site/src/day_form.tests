import ./counters { Activity }
import ./helpers { drawn_spans, drive, form_of, load, night_log, pause, span_of, split_log }
import ./model
import ./rules { invented }

// The answer's time, or else why the day is refused.
fn outcome(form: DayForm, rules: Rules = invented) -> Text {
  question = form.question(rules) catch refusal { return refusal.words() }
  question.day.time(question.answer())
}

test "an accepted day is the one that was typed" {
  question = DayForm { ..form_of(split_log), driver: " Ines\u{a0}" }.question(invented)
  spans = [load(32), drive(103), pause(17), drive(92), pause(27), drive(78), load(28)]
  expect question.day
    == Day { driver: "Ines", clock_in: 347, spans, leg: Leg { to: "Corby", minutes: 162 } }
  expect question.day.time(question.answer()) == "14:46"
}

test "two short pauses in a row are one, and so can be a break" {
  expect form_of(night_log).question(invented).credits() == [:nothing, :full_break, :nothing]
  expect outcome(form_of(night_log)) == "04:50"
}

test "a name has 1 to 30 characters, however many bytes they take" {
  form = form_of(split_log)
  good = each(Text("I"), "é".repeat(30))
  expect outcome(DayForm { ..form, driver: good, to: good }) == "14:46"
  bad = each(Text(""), " \u{a0}", "x".repeat(31))
  expect DayForm { ..form, driver: bad }.day() fails :bad_driver
  expect DayForm { ..form, to: bad }.day() fails :bad_destination
}

test "the leg is 1 min to 8h30, and a bare number is minutes" {
  (leg, minutes) = each(("1", 1), ("8", 8), ("45 min", 45), ("2:42", 162), ("8h30", 510))
  expect form_of(split_log, leg: leg).day().leg.minutes == minutes
  expect form_of(split_log, leg: each("", "0", "8h31", "511", "1 10", "soon")).day() fails :bad_leg
}

test "each refusal waits until those before it are mended" {
  var form = DayForm {}
  expect outcome(form) == "Write the driver's name, in 1 to 30 characters."
  form.driver = "Ines"
  expect outcome(form) == "Write the leg's destination, in 1 to 30 characters."
  form.to = "Corby"
  expect outcome(form) == "Write the leg's length, from 1 min to 8h30, such as 2h15 or 45 min."
  for (log, words) in [
    ("", "The log has no spans. Write one to a line, such as 06:00-06:30 loading."),
    ("x / ".repeat(101), "The log has too many spans: 101, and the most is 100."),
    (
      "05:00-22:00 driving / 22:00 pause",
      "Line 2 can't be read. Begin it with two times and a space, as in 06:00-06:30 loading.",
    ),
    ("05:00-22:00 driving / 22:00-21:00 driving", "The history is 40h long, which is over 15h."),
    (
      "05:00-20:00 driving",
      "In this log, wheel time is reached at 09:00. A history has to stay under every limit.",
    ),
  ] {
    expect outcome(form_of(log)) == words
  }
}

test "a bad line is given by its number, with what's wrong" {
  expect outcome(form_of("06:00-08:00 driving / 08:05-08:45 pause"))
    == "Line 2 should start at 08:00, where the line before it ended, and not at 08:05. A log can't have a gap or an overlap."
  expect outcome(form_of("06:00-08:00 driving / 08:00-08:00 pause"))
    == "Line 2 has no length. It ends at the time that it starts."
  expect outcome(form_of("06:00-11:00 driving /  / 11:00-11:45 lunch"))
    == "Line 3 needs an activity after its times: driving, loading or pause."
}

test "a history that reaches a limit is refused, even if the driver stopped on that minute" {
  expect outcome(form_of("06:00-10:00 driving / 10:00-10:45 pause"))
    .starts_with("In this log, wheel time is reached at 10:00.")
  expect outcome(form_of("06:00-07:15 loading / 07:15-11:30 driving / 11:30-12:15 pause"))
    .starts_with("In this log, wheel time and work time are reached at 11:15.")
  expect outcome(form_of("22:00-02:00 driving"))
    .starts_with("In this log, wheel time is reached at 02:00.")
  expect outcome(form_of("06:00-09:59 driving / 09:59-10:45 pause")) == "14:45"
}

test "a history can be 15h long if the rules allow, and never longer" {
  no_shift = Rules { ..invented, shift: none }
  longest = form_of("05:00-06:00 driving / 06:00-20:00 pause")
  expect outcome(longest).starts_with("In this log, shift length is reached at 17:00.")
  expect outcome(longest, rules: no_shift) == "00:00"
  expect outcome(
    form_of("05:00-06:00 driving / 06:00-20:01 pause"),
    rules: each(invented, no_shift),
  ) == "The history is 15h01 long, which is over 15h."
}

type Minutes = Int where 1 <= it <= 150

test "a log that's written from any minutes gives them back, and agrees with the plain model" (
  drawn: Rules,
  clock_in: TimeOfDay,
  steps: List<(Activity, Minutes)>,
) {
  var log = "", minutes = List<Activity>()
  for span in drawn_spans(steps.map(step => span_of(step)), _ => true) {
    start = clock_in + minutes.size
    log.add("{clock.time(start)}-{clock.time(start + span.minutes)} {span.activity.name}\n")
    minutes.extend(List.filled(span.minutes, span.activity))
  }

  if not (1 <= log.count("\n") <= 100) {
    expect form_of(log).day() fails :bad_log(:no_spans | :too_many(_))
    return
  }

  day = form_of(log).day()
  expect day.clock_in == clock_in
  expect day.spans.flat_map(span => List.filled(span.minutes, span.activity)) == minutes
  for rules in [drawn, invented] {
    first = model.first_minute_at_a_limit(rules, day.spans)
    words = outcome(form_of(log), rules: rules)
    expect if first > minutes.size {
      words == day.time(first)
    } else {
      words.contains("reached at {day.time(first)}.")
    }
  }
}
