// Marta's day, which everyone is asked first.
import ./counters { Span }
import ./day { Day, Leg }
import ./question { Question }
import ./rules { invented }

// It has one real break, and one pause that's five minutes short of another.
pub fn question() -> Question {
  spans = [
    Span { activity: :loading, minutes: 30 },
    Span { activity: :driving, minutes: 100 },
    Span { activity: :pause, minutes: 45 },
    Span { activity: :driving, minutes: 80 },
    Span { activity: :pause, minutes: 35 },
    Span { activity: :driving, minutes: 50 },
    Span { activity: :loading, minutes: 20 },
  ]
  day = Day { driver: "Marta", clock_in: 6 * 60, spans, leg: Leg { to: "Harlow", minutes: 130 } }
  Question { rules: invented, day }
}
