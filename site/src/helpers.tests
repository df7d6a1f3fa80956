import json
import ./clock
import ./counters { Activity, Span }
import ./day { Day, Leg, length }
import ./day_form { DayForm }
import ./drill { Drill, Save }
import ./question { Question, ask }
import ./rules { Rules, invented }
import ./slips

pub fn drive(minutes: Int) -> Span { Span { activity: :driving, minutes } }
pub fn load(minutes: Int) -> Span { Span { activity: :loading, minutes } }
pub fn pause(minutes: Int) -> Span { Span { activity: :pause, minutes } }

// A day that starts at 06:00, with a leg of two hours to come.
pub fn day_of(spans: [Span]) -> Day {
  Day { driver: "Ana", clock_in: 6 * 60, spans, leg: Leg { to: "Harlow", minutes: 120 } }
}

pub fn question_of(spans: [Span], rules: Rules = invented) -> Question {
  ask(rules, day_of(spans)) else panic("this history breaks the rules")
}

pub fn span_of(step: (Activity, Int)) -> Span { Span { activity: step.0, minutes: step.1 } }

// Makes a history of generated steps. It passes over each step that would take it past 15 hours, or
// give spans that aren't allowed.
pub fn drawn_spans(steps: [Span], is_allowed: fn([Span]) -> Bool) -> List<Span> {
  var spans = List<Span>()
  for step in steps {
    longer = spans + [step]
    if length(longer) <= 15 * 60 and is_allowed(longer) { spans = longer }
  }

  spans
}

pub fn save_text(drill: Drill) -> Text { json.encode(Save(drill)) }
pub fn loaded(text: Str) -> Drill { json.decode<Save>(text).drill() }

// The lengths of the pauses that give a wrong minute if they're credited.
pub fn pauses_that_matter(question: Question) -> List<Int> {
  slips.that_matter(question).filter_map(slip => if slip is :credited_pause(index) {
    Int(question.day.spans[index].minutes)
  } else {
    none
  })
}

// A log of one-minute lines from 06:00, driving and loading by turns.
pub fn by_turns(count: Int) -> Text {
  List
    .filled_by(count, i => {
      activity = if i % 2 == 0 { "driving" } else { "loading" }
      Text("{clock.time(360 + i)}-{clock.time(361 + i)} {activity}")
    })
    .join("\n")
}

// The form for Ines's day, with a leg to Corby. In the log, a slash stands for a new line.
pub fn form_of(log: Str, leg: Str = "2h42") -> DayForm {
  DayForm { driver: "Ines", to: "Corby", leg, duty_log: log.replace(" / ", "\n") }
}

// A split break, and then a leg that fits to the minute.
pub const split_log = "05:47-06:19 loading / 06:19-08:02 driving / 08:02-08:19 pause / 08:19-09:51 driving / 09:51-10:18 pause / 10:18-11:36 driving / 11:36-12:04 loading"

pub const night_log =
  "2130 - 0010 DRIVING /  / 0.10-0.22 pause / 00:22–00:50 Pause 28 min / 00:50-02:05 driving"

pub const busy_log = "04:52-05:21 loading / 05:21-06:08 driving / 06:08-06:14 loading / 06:14-06:33 driving / 06:33-06:37 pause / 06:37-07:26 driving / 07:26-07:44 pause / 07:44-07:53 loading / 07:53-08:41 driving / 08:41-08:49 pause / 08:49-09:02 driving / 09:02-09:28 pause / 09:28-09:40 loading / 09:40-10:51 driving / 10:51-10:54 pause / 10:54-11:07 loading / 11:07-11:49 driving / 11:49-12:03 pause / 12:03-12:22 driving / 12:22-12:46 pause"
