// The ways to misread a day. Each is a small model of a dispatcher who makes just that mistake, so
// the minute that she marks tells which one she made.
import ./counters { Counters }
import ./question { Question }
import ./rules { Limit, Rules }
import ./skills { Skill, skill_for }

// An index is a span's position in the day.
pub type Slip =
  | credited_pause(index: Int)
  | credited_loading(index: Int)
  | missed_split(index: Int)
  | stopped_shift_clock
  | overlooked(missed: Limit, watched: Limit)

pub fn Slip.skill(self) -> Skill {
  match self {
    :credited_pause(_) => :short_pauses
    :credited_loading(_) => :loading
    :missed_split(_) => :split_breaks
    :stopped_shift_clock => :shift
    :overlooked(missed, _) => skill_for(missed)
  }
}

// The span that was misread, if the slip is about just one.
pub fn Slip.span(self) -> Int? {
  match self {
    :credited_pause(index) | :credited_loading(index) | :missed_split(index) => index
    else => none
  }
}

// What she believes that a counter stands at.
pub fn Slip.count_at(self, question: Question, limit: Limit, minute: Int) -> Int {
  count = question.counters_at(minute).count(limit)
  match self {
    :credited_pause(index) | :credited_loading(index) => {
      end = question.day.end_of(index)
      if minute < end or not limit.is_cleared_by_break { return count }
      count - question.counters_at(end).count(limit)
    }
    :missed_split(_) => {
      rules = Rules { ..question.rules, split: none }
      Counters().at(rules, question.day.spans, minute).count(limit)
    }
    :stopped_shift_clock if limit == :shift => count - minutes_paused(question, minute)
    else => count
  }
}

// The minute that she marks. If she thinks that a limit has passed already, that's now.
pub fn Slip.mark(self, question: Question) -> Int {
  now = question.day.now()
  limits: List<Limit> = if self is :overlooked(_, watched) {
    [watched]
  } else {
    question.rules.limits()
  }

  rooms = limits.filter_map(
    limit => (try question.rules.allowance(limit)) - @count_at(question, limit, now)
  )

  now + max(0, rooms.min() else panic("she watches at least one limit"))
}

// The slips that matter on this day: each leads to a wrong minute, which can be marked on the
// strip.
pub fn that_matter(question: Question) -> List<Slip> {
  claim every slip in result {
    slip.mark(question) != question.answer() and slip.mark(question) <= question.horizon()
  }

  (answer, horizon) = (question.answer(), question.horizon())
  (break_slips(question) + limit_slips(question)).filter(slip => {
    mark = slip.mark(question)
    mark != answer and mark <= horizon
  })
}

// Only the last break, and what follows it, bears on the counters now.
fn break_slips(question: Question) -> List<Slip> {
  credits = question.credits()
  last_break = credits.find_last_where(credit => credit.is_break) else -1
  var slips = List<Slip>()
  for index, span in question.day.spans {
    if index == last_break and credits[index] == :second_part { slips.push(:missed_split(index)) }
    if index <= last_break { continue }
    if span.activity == :pause { slips.push(:credited_pause(index)) }
    if span.activity == :loading and span.minutes >= question.rules.full_break {
      slips.push(:credited_loading(index))
    }
  }

  slips
}

fn limit_slips(question: Question) -> List<Slip> {
  var slips = List<Slip>()
  for missed in question.first_limits() {
    for watched in question.rules.limits() { slips.push(:overlooked(missed, watched)) }
  }

  slips.push(:stopped_shift_clock)
  slips
}

fn minutes_paused(question: Question, until: Int) -> Int {
  var paused = 0, start = 0
  for span in question.day.spans {
    if span.activity == :pause { paused += (until - start).clamp(0, span.minutes) }
    start += span.minutes
  }

  paused
}
