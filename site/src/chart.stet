// Where things go on the strip.
import ./question { Question }

// How far across the strip a minute is, from 0 to 100. A length converts the same way.
pub fn percent(question: Question, minute: Int) -> F64 {
  100.0 * F64(minute) / F64(question.horizon())
}

// The minutes at which the clock strikes an hour.
pub fn hours(question: Question) -> List<Int> {
  var found = List<Int>()
  for minute in (-question.day.clock_in).floor_mod(60)..=question.horizon() by 60 {
    found.push(minute)
  }

  found
}

// How far a minute is from now to the end of the strip, from 0 to 100.
pub fn percent_ahead(question: Question, minute: Int) -> F64 {
  now = question.day.now()
  100.0 * F64(minute - now) / F64(question.horizon() - now)
}

// The minute that's this far from now to the end of the strip, to the nearest five on the clock.
pub fn minute_ahead(question: Question, fraction: F64) -> Int {
  claim question.can_mark(result)

  (now, horizon, clock_in) = (question.day.now(), question.horizon(), question.day.clock_in)
  exact = F64(clock_in + now) + fraction * F64(horizon - now)
  (5 * (exact / 5.0).round().to_int_clamped(0, 1000) - clock_in).clamp(now, horizon)
}
