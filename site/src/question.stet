// A day under some rules, and its answer. The brief's first two rules are proved here.
import json { Json }
import ./book
import ./clock
import ./counters { Counters, Credit, Span }
import ./day { Day, length }
import ./rules { Limit, Rules }

part proofs/question

// A day that has already reached a limit can't be made into a question, even by editing what's
// saved.
pub data Question is Json { rules: Rules, day: Day } where obeys(rules, Counters(), day.spans)

// Whether the driver gets through these spans with every counter still under its limit.
pub fn obeys(rules: Rules, from: Counters, spans: [Span]) -> Bool {
  if from.least_left(rules) <= 0 { return false }
  span = spans.first() else return true
  obeys(rules, from.after(rules, span.activity, span.minutes), spans[1..])
}

pub fn ask(rules: Rules, day: Day) -> Question? {
  // A day is refused just if a limit is reached at some minute of its history.
  claim (result is none)
    == any minute in 0..=book.elapsed(day.spans) { book.is_any_reached(rules, day.spans, minute) }
  claim if result is some(question) { question.rules == rules and question.day == day }

  proof obeys_by_the_book(rules, day)
  if not obeys(rules, Counters(), day.spans) { return none }
  Question { rules, day }
}

// That goes for a question however it was made, including one that was loaded.
pub proof fn history_obeys_the_rules(question: Question) {
  claim every minute in 0..=book.elapsed(question.day.spans) {
    not book.is_any_reached(question.rules, question.day.spans, minute)
  }

  obeys_by_the_book(question.rules, question.day)
}

// Why `ask` refuses a day: the earliest minute at which it reaches a limit, and every limit reached
// then.
pub fn first_breach(rules: Rules, day: Day) -> (Int, List<Limit>) {
  proved require any minute in 0..=book.elapsed(day.spans) {
    book.is_any_reached(rules, day.spans, minute)
  }

  claim never panics except ["deep recursion"]
  claim 0 <= result.0 <= book.elapsed(day.spans) and not result.1.is_empty()
  claim every minute in 0..result.0 { not book.is_any_reached(rules, day.spans, minute) }
  claim every limit: Limit {
    result.1.has(limit) == book.is_reached(rules, day.spans, limit, result.0)
  }

  for minute in 0..=day.now() {
    invariant every earlier in 0..minute { not book.is_any_reached(rules, day.spans, earlier) }

    proof counts_by_the_book(rules, day.spans, minute)
    counters = Counters().at(rules, day.spans, minute)
    reached = Limit.all.filter(limit => counters.left(rules, limit) is some(left) and left <= 0)
    if not reached.is_empty() { return (minute, reached) }
  }

  prove every minute in 0..=book.elapsed(day.spans) {
    not book.is_any_reached(rules, day.spans, minute)
  }

  panic("a day is only refused if it reaches a limit")
}

// Running the counters along a day gives what the book gets by adding up its spans.
pub proof fn counts_by_the_book(rules: Rules, spans: [Span], minute: Int) {
  require book.is_in_reach(spans, minute) and minute <= Int.max_value()
  claim every limit: Limit {
    Counters().at(rules, spans, minute).count(limit) == book.count_at(rules, spans, limit, minute)
  }

  claim Counters().at(rules, spans, minute).has_first_part
    == book.has_first_part(rules, book.since_break(rules, book.up_to(spans, minute)))

  agrees_all_day(rules, [], Counters(), spans, minute)
}

// The counters at any minute, if the driver drives on from the end of the history.
pub fn Question.counters_at(self, minute: Int) -> Counters {
  claim if book.is_in_reach(@day.spans, minute) {
    every limit: Limit {
      result.count(limit) == book.count_at(@rules, @day.spans, limit, minute)
    }
  }

  proof if book.is_in_reach(@day.spans, minute) {
    agrees_all_day(@rules, [], Counters(), @day.spans, minute)
  }

  Counters().at(@rules, @day.spans, minute)
}

pub fn Question.counters_now(self) -> Counters { @counters_at(@day.now()) }

// What each span counted as. Driving and loading count as nothing.
pub fn Question.credits(self) -> List<Credit> {
  claim result.size == @day.spans.size
  claim every i, span in @day.spans {
    result[i] == book.credit(@rules, book.since_break(@rules, @day.spans[..i]), span)
  }

  var counters = Counters(), credits = List<Credit>()
  for i, span in @day.spans {
    // The running counters are the book's for the spans that are done.
    invariant agrees(@rules, counters, @day.spans[..i])

    proof agrees_after(@rules, @day.spans[..i], counters, span)
    is_pause = span.activity == :pause
    credits.push(if is_pause { counters.credit(@rules, span.minutes) } else { :nothing })
    counters = counters.after(@rules, span.activity, span.minutes)
  }

  credits
}

// The captions and the counters' lines tell one story: wheel time and work time are back at zero
// after a pause that's shown as a break, and no other span lowers any counter.
pub proof fn credits_match_the_counters(question: Question, index: Int, limit: Limit) {
  require 0 <= index < question.day.spans.size

  spec before = question.counters_at(question.day.start_of(index)).count(limit)
  spec after = question.counters_at(question.day.end_of(index)).count(limit)
  claim if question.credits()[index].is_break and limit.is_cleared_by_break {
    after == 0
  } else {
    after >= before
  }

  book.cut_between_spans(question.day.spans, index)
  book.cut_between_spans(question.day.spans, index + 1)
}

// The last minute on the strip. It doesn't follow the answer, so it gives nothing away.
pub fn Question.horizon(self) -> Int { @day.now() + @rules.wheel + 30 }

// Someone who watches only a long limit gets a minute past the end of the strip, so a typed mark
// can go as far as the longest limit could. That doesn't follow the counters either.
pub fn Question.last_mark(self) -> Int {
  longest = max(@rules.work else 0, max(@rules.daily else 0, @rules.shift else 0))
  max(@horizon(), @day.now() + longest)
}

pub fn Question.can_mark(self, minute: Int) -> Bool { @day.now() <= minute <= @last_mark() }

// The minute that a typed time names, if it can be marked.
pub fn Question.read_mark(self, typed: Str) -> Int? {
  claim never panics
  claim if result is some(minute) {
    @can_mark(minute) and clock.read_time(typed) == (@day.clock_in + minute) % book.minutes_a_day
  }

  minute = try @day.read_time(typed)
  if @can_mark(minute) { minute } else { none }
}

// Typing what the clock shows at a minute that can be marked gives that very minute, past midnight
// too. So no two of them have the same time.
pub proof fn every_mark_can_be_typed(question: Question, minute: Int) {
  require question.can_mark(minute)
  claim question.read_mark(question.day.time(minute)) == minute

  clock.a_time_reads_back(question.day.clock_in + minute)
}

// The minute at which one limit would be reached, or none if it's switched off.
pub fn Question.deadline(self, limit: Limit) -> Int? {
  claim (result is none) == (book.allowance(@rules, limit) is none)

  // It's the earliest minute of the whole day at which this limit is reached.
  claim if result is some(deadline) {
    book.is_in_reach(@day.spans, deadline)
      and book.count_at(@rules, @day.spans, limit, deadline) == book.allowance(@rules, limit)
      and every minute in 0..deadline { not book.is_reached(@rules, @day.spans, limit, minute) }
  }

  proof history_obeys_the_rules(self)
  prove every minute in @day.now()..=@day.now() + book.minutes_a_day {
    book.count_at(@rules, @day.spans, limit, minute)
      == book.count(@rules, @day.spans, limit) + minute - @day.now()
  } by {
    book.counts_ahead(@rules, @day.spans, limit, minute)
  }

  @day.now() + (try @counters_now().left(@rules, limit))
}

// The latest minute at which driving must stop.
pub fn Question.answer(self) -> Int {
  claim never panics except ["deep recursion"]

  // It's the earliest minute of the whole day at which any displayed limit is reached.
  claim is_at_a_limit(@rules, @counters_at(result))
  claim every minute in 0..result { is_under_every_limit(@rules, @counters_at(minute)) }

  // The same holds by the book, which keeps no counters.
  claim book.is_any_reached(@rules, @day.spans, result)
  claim every minute in 0..result { not book.is_any_reached(@rules, @day.spans, minute) }

  // That comes after the history, which therefore obeys the rules, and it's on the strip.
  claim @day.now() < result < @horizon()

  proof ends_with_time_left(@rules, Counters(), @day.spans)
  answer = @day.now() + @counters_now().least_left(@rules)
  prove every minute in 0..answer { @counters_at(minute).least_left(@rules) > 0 } by {
    if minute <= @day.now() {
      has_time_left_throughout(@rules, Counters(), @day.spans, minute)
    } else {
      drives_on(@rules, Counters(), @day.spans, minute)
      prove @counters_at(minute) == @counters_now().after(@rules, :driving, minute - @day.now())
    }
  }

  answer
}

// The limits that are reached at the answer. There's more than one only if they tie.
pub fn Question.first_limits(self) -> List<Limit> {
  claim every limit: Limit {
    result.has(limit) == book.is_reached(@rules, @day.spans, limit, @answer())
  }

  claim not result.is_empty() and result.all_distinct(limit => limit)

  Limit.all.filter(limit => @deadline(limit) == @answer())
}

// No lane shows a stopping time before the answer, and those that are reached first show the answer
// itself. What a lane shows as left is the time from now until then.
pub proof fn deadlines_match_the_answer(question: Question, limit: Limit) {
  claim question.first_limits().has(limit) == (question.deadline(limit) == question.answer())
  claim if question.deadline(limit) is some(deadline) {
    deadline >= question.answer()
      and question.rules.allowance(limit)
        == question.counters_now().count(limit) + deadline - question.day.now()
  }
}

// A leg that's said to fit never takes the driver past a limit, and one that isn't always would.
pub proof fn a_leg_fits_just_if_it_is_legal(question: Question) {
  spec arrival = book.elapsed(question.day.spans) + question.day.leg.minutes
  claim question.leg_fits(question.answer()) == every minute in 0..arrival {
    not book.is_any_reached(question.rules, question.day.spans, minute)
  }
}

// Whether the next leg can be driven by someone who has to stop at this minute.
pub fn Question.leg_fits(self, stop: Int) -> Bool { @day.now() + @day.leg.minutes <= stop }

spec fn is_under_every_limit(rules: Rules, counters: Counters) -> Bool {
  every limit: Limit {
    if rules.allowance(limit) is some(most) { counters.count(limit) < most }
  }
}

spec fn is_at_a_limit(rules: Rules, counters: Counters) -> Bool {
  any limit: Limit { rules.allowance(limit) == counters.count(limit) }
}
