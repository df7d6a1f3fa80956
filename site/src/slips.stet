// The ways to misread a day. Each is a small model of a dispatcher who makes just that mistake, so
// the minute that she marks tells which one she made.
import ./book
import ./counters { Counters, SpanLength }
import ./question { Question, counts_by_the_book }
import ./rules { Limit, Rules }
import ./skills { Skill, skill_for }

// An index is a span's position in the day.
pub type Slip =
  | credited_pause(index: Int)
  | credited_loading(index: Int)
  | missed_split(index: Int)
  | stopped_shift_clock
  | overlooked(missed: Limit, watched: Limit)

pub fn Slip.skill(self) -> Skill {
  match self {
    :credited_pause(_) => :short_pauses
    :credited_loading(_) => :loading
    :missed_split(_) => :split_breaks
    :stopped_shift_clock => :shift
    :overlooked(missed, _) => skill_for(missed)
  }
}

// The span that was misread, if the slip is about just one.
pub fn Slip.span(self) -> Int? {
  match self {
    :credited_pause(index) | :credited_loading(index) | :missed_split(index) => index
    else => none
  }
}

// How long the pause is, if the slip is crediting one.
pub fn Slip.pause_length(self, question: Question) -> SpanLength? {
  if self is :credited_pause(index) { question.day.spans[index].minutes } else { none }
}

// Whether the span or the limit that the slip names is on this day's strip.
pub fn Slip.is_about(self, question: Question) -> Bool {
  if self is :overlooked(_, watched) { return question.rules.allowance(watched) is not none }
  index = @span() else return true
  0 <= index < question.day.spans.size
}

// What she believes that a counter stands at.
pub fn Slip.count_at(self, question: Question, limit: Limit, minute: Int) -> Int {
  claim result >= -book.minutes_a_day
  claim if can_be_made(question, self) and minute == question.day.now() {
    result == believed_count(question, self, limit)
  }

  proof book.cut_between_spans(question.day.spans, question.day.spans.size)
  count = question.counters_at(minute).count(limit)
  match self {
    :credited_pause(index) | :credited_loading(index) => {
      end = question.day.end_of(index)
      if minute < end or not limit.is_cleared_by_break { return count }
      proof book.cut_between_spans(question.day.spans, index + 1)
      proof if can_be_made(question, self) {
        book.adds_after_last_break(question.rules, question.day.spans, index + 1)
      }

      count - question.counters_at(end).count(limit)
    }
    :missed_split(_) => {
      rules = Rules { ..question.rules, split: none }
      proof if minute == question.day.now() {
        counts_by_the_book(rules, question.day.spans, minute)
      }

      Counters().at(rules, question.day.spans, minute).count(limit)
    }
    :stopped_shift_clock if limit == :shift => count - minutes_paused(question, minute)
    else => count
  }
}

// The minute that she marks. If she thinks that a limit has passed already, that's now.
pub fn Slip.mark(self, question: Question) -> Int {
  require @is_about(question)
  claim never panics except ["deep recursion"]

  // It's the earliest minute at which, by her own reckoning, a limit that she watches is reached.
  claim if can_be_made(question, self) {
    (any limit: Limit { believed_deadline(question, self, limit) == result })
      and every limit: Limit {
        if believed_deadline(question, self, limit) is some(deadline) { result <= deadline }
      }
  }

  // The page takes her minute, whatever the slip. To refuse it would warn her, and hide the habit.
  claim if can_be_made(question, self) { question.can_mark(result) }

  now = question.day.now()
  limits: List<Limit> = if self is :overlooked(_, watched) {
    [watched]
  } else {
    question.rules.limits()
  }

  minutes_left = limits.filter_map(
    limit => (try question.rules.allowance(limit)) - @count_at(question, limit, now)
  )

  // No counter is further from its limit than this, so the sum can't overflow.
  prove every left in minutes_left { left <= 2 * book.minutes_a_day }
  now + max(0, minutes_left.min() else panic("she watches at least one limit"))
}

// The slips that matter on this day, because each leads to a wrong minute.
pub fn that_matter(question: Question) -> List<Slip> {
  claim never panics except ["deep recursion"]
  claim every slip in result { slip.mark(question) != question.answer() }

  // Each of them could be made on this day, and no other such slip is left out.
  claim every slip in result { can_be_made(question, slip) }
  claim every slip: Slip {
    if can_be_made(question, slip) and slip.mark(question) != question.answer() { result.has(slip) }
  }

  answer = question.answer()
  (break_slips(question) + limit_slips(question)).filter(slip => slip.mark(question) != answer)
}

// Whether the day has what it takes to make this slip. Only the last break, and what follows it,
// bears on the counters now.
pub spec fn can_be_made(question: Question, slip: Slip) -> Bool {
  (rules, spans) = (question.rules, question.day.spans)
  resumed = spans.size - book.since_break(rules, spans).size
  match slip {
    :credited_pause(index) => resumed <= index < spans.size and spans[index].activity == :pause
    :credited_loading(index) => resumed <= index < spans.size
      and spans[index].activity == :loading
      and spans[index].minutes >= rules.full_break
    :missed_split(index) => 0 <= index == resumed - 1 and spans[index].minutes < rules.full_break
    :stopped_shift_clock => true
    :overlooked(missed, watched) =>
      question.first_limits().has(missed) and book.allowance(rules, watched) is not none
  }
}

// What she has on a counter now, by the book as she misreads it.
pub spec fn believed_count(question: Question, slip: Slip, limit: Limit) -> Int {
  require can_be_made(question, slip)

  (rules, spans) = (question.rules, question.day.spans)
  match (slip, limit) {
    (:credited_pause(index) | :credited_loading(index), :wheel) => book.driven(spans[index + 1..])
    (:credited_pause(index) | :credited_loading(index), :work) => book.worked(spans[index + 1..])
    (:missed_split(_), _) => book.count(Rules { ..rules, split: none }, spans, limit)
    (:stopped_shift_clock, :shift) => book.worked(spans)
    else => book.count(rules, spans, limit)
  }
}

// When she expects a limit to be reached, or none if it's switched off or she doesn't watch it.
pub spec fn believed_deadline(question: Question, slip: Slip, limit: Limit) -> Int? {
  require can_be_made(question, slip)

  if slip is :overlooked(_, watched) and watched != limit { return none }
  left = (try book.allowance(question.rules, limit)) - believed_count(question, slip, limit)
  book.elapsed(question.day.spans) + max(0, left)
}

fn break_slips(question: Question) -> List<Slip> {
  claim every slip: Slip {
    result.has(slip) == (slip.span() is not none and can_be_made(question, slip))
  }

  credits = question.credits()
  last_break = credits.find_last_where(credit => credit.is_break) else -1
  spec resumed = credits.size - book.since_break(question.rules, question.day.spans).size
  prove every i in max(0, resumed - 1)..credits.size {
    credits[i].is_break == (i == resumed - 1)
  } by {
    book.last_break_is_last(question.rules, question.day.spans, i)
  }

  prove last_break == resumed - 1

  var slips = List<Slip>()
  for index, span in question.day.spans {
    invariant every slip: Slip {
      slips.has(slip) == (slip.span() is some(at) and at < index and can_be_made(question, slip))
    }

    if index == last_break and credits[index] == :second_part { slips.push(:missed_split(index)) }
    if index <= last_break { continue }
    if span.activity == :pause { slips.push(:credited_pause(index)) }
    if span.activity == :loading and span.minutes >= question.rules.full_break {
      slips.push(:credited_loading(index))
    }
  }

  slips
}

fn limit_slips(question: Question) -> List<Slip> {
  claim every slip: Slip {
    result.has(slip) == (slip.span() is none and can_be_made(question, slip))
  }

  var slips = List<Slip>()
  for i, missed in question.first_limits() {
    invariant every slip: Slip {
      slips.has(slip)
        == (slip is :overlooked(a, b)
          and question.first_limits()[..i].has(a)
          and question.rules.limits().has(b))
    }

    slips.append(question.rules.limits().map(watched => Slip.overlooked(missed, watched)))
  }

  slips.push(:stopped_shift_clock)
  slips
}

fn minutes_paused(question: Question, until: Int) -> Int {
  claim result <= question.day.now()
  claim if until == question.day.now() { result == until - book.worked(question.day.spans) }

  var paused = 0, start = 0
  for i, span in question.day.spans {
    invariant start == book.elapsed(question.day.spans[..i])
    invariant paused <= start
    invariant if until == question.day.now() {
      paused == start - book.worked(question.day.spans[..i])
    }

    if span.activity == :pause { paused += (until - start).clamp(0, span.minutes) }
    start += span.minutes
  }

  paused
}
