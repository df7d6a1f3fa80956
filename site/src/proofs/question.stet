part of question

// Whether these are the counters that the book gives after these spans.
spec fn agrees(rules: Rules, counters: Counters, spans: [Span]) -> Bool {
  counters.wheel == book.count(rules, spans, :wheel)
    and counters.work == book.count(rules, spans, :work)
    and counters.daily == book.count(rules, spans, :daily)
    and counters.shift == book.count(rules, spans, :shift)
    and counters.has_first_part == book.has_first_part(rules, book.since_break(rules, spans))
}

proof fn agrees_after(rules: Rules, done: [Span], from: Counters, span: Span) {
  require agrees(rules, from, done) and from.shift + span.minutes <= Int.max_value()
  claim agrees(rules, from.after(rules, span.activity, span.minutes), done + [span])
}

proof fn agrees_all_day(rules: Rules, done: [Span], from: Counters, spans: [Span], minute: Int) {
  require agrees(rules, from, done)
    and book.is_in_reach(spans, minute)
    and from.shift + minute <= Int.max_value()
  claim agrees(rules, from.at(rules, spans, minute), done + book.up_to(spans, minute))

  if minute == 0 { return }
  agrees_after(rules, done, from, book.up_to(spans, minute)[0])
  span = spans.first() else return
  if minute > span.minutes {
    next = from.after(rules, span.activity, span.minutes)
    agrees_all_day(rules, done + [span], next, spans[1..], minute - span.minutes)
  }
}

proof fn has_time_left_by_the_book(rules: Rules, day: Day, minute: Int) {
  require book.is_in_reach(day.spans, minute)
  claim (Counters().at(rules, day.spans, minute).least_left(rules) <= 0)
    == book.is_any_reached(rules, day.spans, minute)

  agrees_all_day(rules, [], Counters(), day.spans, minute)
}

proof fn obeys_by_the_book(rules: Rules, day: Day) {
  claim obeys(rules, Counters(), day.spans) == every minute in 0..=book.elapsed(day.spans) {
    not book.is_any_reached(rules, day.spans, minute)
  }

  if obeys(rules, Counters(), day.spans) {
    prove every minute in 0..=book.elapsed(day.spans) {
      not book.is_any_reached(rules, day.spans, minute)
    } by {
      has_time_left_throughout(rules, Counters(), day.spans, minute)
    }
  } else {
    has_time_left_by_the_book(rules, day, breach(rules, Counters(), day.spans))
  }
}

// If `obeys` refuses these spans, this is a minute that shows why.
spec fn breach(rules: Rules, from: Counters, spans: [Span]) -> Int {
  require from.shift + length(spans) <= Int.max_value()
  claim 0 <= result <= length(spans)
  claim if obeys(rules, from, spans) returns false {
    from.at(rules, spans, result).least_left(rules) <= 0
  }

  if from.least_left(rules) <= 0 { return 0 }
  span = spans.first() else return 0
  span.minutes + breach(rules, from.after(rules, span.activity, span.minutes), spans[1..])
}

// `obeys` looks only at the end of each span, and that's enough for every minute in between.
proof fn has_time_left_throughout(rules: Rules, from: Counters, spans: [Span], minute: Int) {
  require obeys(rules, from, spans)
    and 0 <= minute <= length(spans)
    and from.shift + minute <= Int.max_value()
  claim from.at(rules, spans, minute).least_left(rules) > 0

  span = spans.first() else return
  next = from.after(rules, span.activity, span.minutes)
  if minute > span.minutes {
    has_time_left_throughout(rules, next, spans[1..], minute - span.minutes)
  }
}

proof fn ends_with_time_left(rules: Rules, from: Counters, spans: [Span]) {
  require obeys(rules, from, spans) and from.shift + length(spans) <= Int.max_value()
  claim 0 < from.at(rules, spans, length(spans)).least_left(rules) <= rules.wheel

  span = spans.first() else return
  ends_with_time_left(rules, from.after(rules, span.activity, span.minutes), spans[1..])
}

// After the history, the counters are those at its end, plus the minutes driven since.
proof fn drives_on(rules: Rules, from: Counters, spans: [Span], minute: Int) {
  require minute > length(spans) and from.shift + minute <= Int.max_value()
  claim from.at(rules, spans, minute)
    == from.at(rules, spans, length(spans)).after(rules, :driving, minute - length(spans))

  span = spans.first() else return
  drives_on(
    rules,
    from.after(rules, span.activity, span.minutes),
    spans[1..],
    minute - span.minutes,
  )
}
