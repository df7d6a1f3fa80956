import ./clock
import ./counters { Span }
import ./day { Day, Leg }
import ./question { Question, ask }
import ./rules { Rules, invented }

pub fn drive(minutes: Int) -> Span { Span { activity: :driving, minutes } }
pub fn load(minutes: Int) -> Span { Span { activity: :loading, minutes } }
pub fn pause(minutes: Int) -> Span { Span { activity: :pause, minutes } }

// A day that starts at 06:00, with a leg of two hours to come.
pub fn day_of(spans: [Span]) -> Day {
  Day { driver: "Ana", clock_in: 6 * 60, spans, leg: Leg { to: "Harlow", minutes: 120 } }
}

pub fn question_of(spans: [Span], rules: Rules = invented) -> Question {
  ask(rules, day_of(spans)) else panic("this history breaks the rules")
}

// A log of one-minute lines from 06:00, driving and loading by turns.
pub fn by_turns(count: Int) -> Text {
  List.filled_by(count, i => {
    activity = if i % 2 == 0 { "driving" } else { "loading" }
    Text("{clock.time(360 + i)}-{clock.time(361 + i)} {activity}")
  }).join("\n")
}
