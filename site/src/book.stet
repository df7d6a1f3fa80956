// The depot's rules as a dispatcher would look them up, with no running counters: cut the day off
// at a minute, find the last break, and add up the spans. The claims are measured against this, so
// it calls none of the page's own code, and has to stay that way.
import ./counters { Activity, Credit, Span }
import ./rules { Limit, Rules }

// The claims go by this, and the code by clock.stet's, so that one slip can't change both.
pub const minutes_a_day = 24 * 60

// What a limit's counter stands at, at a minute of the day.
pub spec fn count_at(rules: Rules, spans: [Span], limit: Limit, minute: Int) -> Int {
  require is_in_reach(spans, minute)

  count(rules, up_to(spans, minute), limit)
}

// What it stands at after these spans.
pub spec fn count(rules: Rules, spans: [Span], limit: Limit) -> Int {
  match limit {
    :wheel => driven(since_break(rules, spans))
    :work => worked(since_break(rules, spans))
    :daily => driven(spans)
    :shift => elapsed(spans)
  }
}

pub spec fn allowance(rules: Rules, limit: Limit) -> Int? {
  match limit {
    :wheel => rules.wheel
    :work => try rules.work
    :daily => try rules.daily
    :shift => try rules.shift
  }
}

// A limit that's switched off is never reached.
pub spec fn is_reached(rules: Rules, spans: [Span], limit: Limit, minute: Int) -> Bool {
  require is_in_reach(spans, minute)

  allowance(rules, limit) is some(most) and count_at(rules, spans, limit, minute) >= most
}

pub spec fn is_any_reached(rules: Rules, spans: [Span], minute: Int) -> Bool {
  require is_in_reach(spans, minute)

  any limit: Limit { is_reached(rules, spans, limit, minute) }
}

// From clock-in until 24 hours after the history, which is longer than any limit.
pub spec fn is_in_reach(spans: [Span], minute: Int) -> Bool {
  0 <= minute <= elapsed(spans) + minutes_a_day
}

// The day cut off at a minute. After the history, the driver drives on.
pub spec fn up_to(spans: [Span], minute: Int) -> [Span] {
  require is_in_reach(spans, minute)
  claim elapsed(result) == minute and result.size <= spans.size + 1
  claim every i, span in result {
    if i == spans.size {
      span.activity == :driving
    } else {
      span.activity == spans[i].activity and span.minutes <= spans[i].minutes
    }
  }

  claim every i in 0..result.size - 1 { result[i] == spans[i] }

  if minute == 0 { return [] }
  first = spans.first() else return [Span { activity: :driving, minutes: minute }]
  if minute <= first.minutes { return [Span { activity: first.activity, minutes: minute }] }
  [first] + up_to(spans[1..], minute - first.minutes)
}

// The spans that come after the last break, or all of them if there's been none.
pub spec fn since_break(rules: Rules, spans: [Span]) -> [Span] {
  claim result.size <= spans.size and result == spans[spans.size - result.size..]

  last = spans.last() else return []
  earlier = since_break(rules, spans[..spans.size - 1])
  if credit(rules, earlier, last) is :full_break | :second_part { [] } else { earlier + [last] }
}

// What a span counts as, given those between the last break and it.
pub spec fn credit(rules: Rules, earlier: [Span], span: Span) -> Credit {
  if span.activity != :pause { return :nothing }
  if span.minutes >= rules.full_break { return :full_break }
  if has_first_part(rules, earlier) {
    return if rules.split is some(split) and span.minutes >= split.second {
      :second_part
    } else {
      :nothing
    }
  }

  if is_first_part(rules, span) { :first_part } else { :nothing }
}

pub spec fn has_first_part(rules: Rules, spans: [Span]) -> Bool {
  spans.any(span => is_first_part(rules, span))
}

spec fn is_first_part(rules: Rules, span: Span) -> Bool {
  span.activity == :pause and rules.split is some(split) and span.minutes >= split.first
}

pub spec fn ends_in_break(rules: Rules, spans: [Span]) -> Bool {
  last = spans.last() else return false
  credit(rules, since_break(rules, spans[..spans.size - 1]), last) is :full_break | :second_part
}

// The day after this many more minutes of pause, which lengthen a pause that it ends in.
pub spec fn with_rest(spans: [Span], minutes: Int) -> [Span] {
  require minutes >= 1 and elapsed(spans) + minutes <= minutes_a_day

  if spans.last() is some(last) and last.activity == :pause {
    spans[..spans.size - 1] + [Span { activity: :pause, minutes: last.minutes + minutes }]
  } else {
    spans + [Span { activity: :pause, minutes }]
  }
}

// What the driver is doing in the minute that starts at `minute`, if the history has it.
pub spec fn activity_at(spans: [Span], minute: Int) -> Activity? {
  last = spans.last() else return none
  earlier = spans[..spans.size - 1]
  if minute < elapsed(earlier) { return activity_at(earlier, minute) }
  if minute < elapsed(spans) { last.activity } else { none }
}

pub spec fn elapsed(spans: [Span]) -> Int { spans.sum(span => Int(span.minutes)) }

pub spec fn driven(spans: [Span]) -> Int {
  spans.sum(span => if span.activity == :driving { Int(span.minutes) } else { 0 })
}

pub spec fn worked(spans: [Span]) -> Int {
  spans.sum(span => if span.activity == :pause { 0 } else { Int(span.minutes) })
}

// Cutting the day off where a span ends leaves whole spans.
pub proof fn cut_between_spans(spans: [Span], size: Int) {
  require 0 <= size <= spans.size
  claim up_to(spans, elapsed(spans[..size])) == spans[..size]

  if size > 0 { cut_between_spans(spans[1..], size - 1) }
}

// After the history, every counter gains a minute each minute.
pub proof fn counts_ahead(rules: Rules, spans: [Span], limit: Limit, minute: Int) {
  require elapsed(spans) <= minute and is_in_reach(spans, minute)
  claim count_at(rules, spans, limit, minute)
    == count(rules, spans, limit) + minute - elapsed(spans)

  if minute == elapsed(spans) {
    cut_between_spans(spans, spans.size)
  } else {
    cut_ahead(spans, minute)
  }
}

proof fn cut_ahead(spans: [Span], minute: Int) {
  require elapsed(spans) < minute and is_in_reach(spans, minute)
  claim up_to(spans, minute)
    == spans + [Span { activity: :driving, minutes: minute - elapsed(spans) }]

  if spans.first() is some(first) { cut_ahead(spans[1..], minute - first.minutes) }
}

// `since_break` starts just after a break, and has none in it.
pub proof fn last_break_is_last(rules: Rules, spans: [Span], index: Int) {
  require 0 <= index < spans.size

  spec resumed = spans.size - since_break(rules, spans).size
  spec is_break = credit(rules, since_break(rules, spans[..index]), spans[index]).is_break
  claim if index >= resumed - 1 { is_break == (index == resumed - 1) }

  if index < spans.size - 1 { last_break_is_last(rules, spans[..spans.size - 1], index) }
}

// From the last break on, spans are only added.
pub proof fn adds_after_last_break(rules: Rules, spans: [Span], size: Int) {
  require spans.size - since_break(rules, spans).size <= size <= spans.size
  claim since_break(rules, spans) == since_break(rules, spans[..size]) + spans[size..]

  if size < spans.size { adds_after_last_break(rules, spans[..spans.size - 1], size) }
}
