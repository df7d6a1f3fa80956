// Where things go on the strip.
import ./question { Question }
import ./rules { Limit }
import ./slips { Slip }

// How far across the strip a minute is, from 0 to 100. A length converts the same way.
pub fn percent(question: Question, minute: Int) -> F64 {
  100.0 * F64(minute) / F64(question.horizon())
}

// How much of the leg is drawn. One that passes the end of the strip stops there.
pub fn leg_on_strip(question: Question) -> Int {
  min(question.day.leg.minutes, question.horizon() - question.day.now())
}

// The minutes at which the clock strikes an hour.
pub fn hours(question: Question) -> List<Int> {
  var found = List<Int>()
  for minute in (-question.day.clock_in).floor_mod(60)..=question.horizon() by 60 {
    found.push(minute)
  }

  found
}

// The minute that's this far from now to the end of the strip, to the nearest five on the clock.
pub fn minute_ahead(question: Question, fraction: F64) -> Int {
  claim question.can_mark(result)

  (now, horizon, clock_in) = (question.day.now(), question.horizon(), question.day.clock_in)
  exact = F64(clock_in + now) + fraction * F64(horizon - now)
  (5 * (exact / 5.0).round().to_int_clamped(0, 1000) - clock_in).clamp(now, horizon)
}

// A place where a counter's line bends, as a minute and a count.
pub type Corner = (Int, Int)

// A counter's line between two minutes.
pub fn true_line(question: Question, limit: Limit, from: Int, to: Int) -> List<Corner> {
  corners(from, to, minute => question.counters_at(minute).count(limit))
}

// The line in the head of someone who makes this slip, from where it leaves the true one up to her
// mark. It's empty if she has this counter right.
pub fn believed_line(question: Question, limit: Limit, slip: Slip) -> List<Corner> {
  mark = slip.mark(question)
  for minute in 1..=mark {
    if slip.count_at(question, limit, minute) != question.counters_at(minute).count(limit) {
      return corners(minute - 1, mark, at => slip.count_at(question, limit, at))
    }
  }

  []
}

// Lines are read off the proved counters a minute at a time, so they can't tell another story.
fn corners(from: Int, to: Int, count_at: fn(Int) -> Int) -> List<Corner> {
  counts = List.filled_by(to - from + 1, i => count_at(from + i))
  var found = List<Corner>()
  for i, count in counts {
    is_end = i == 0 or i == counts.size - 1
    if is_end or count - counts[i - 1] != counts[i + 1] - count { found.push((from + i, count)) }
  }

  found
}
