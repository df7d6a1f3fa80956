// A day under some rules, and its answer. The brief's first two rules are proved here.
import json { Json }
import ./counters { Counters, Credit, Span }
import ./day { Day, length }
import ./rules { Limit, Rules }

// A day that has already reached a limit can't be made into a question, even by editing what's
// saved.
pub data Question is Json { rules: Rules, day: Day } where obeys(rules, Counters(), day.spans)

// Whether the driver gets through these spans with every counter still under its limit.
pub fn obeys(rules: Rules, from: Counters, spans: [Span]) -> Bool {
  if from.room(rules) <= 0 { return false }
  span = spans.first() else return true
  obeys(rules, from.after(rules, span.activity, span.minutes), spans[1..])
}

pub fn ask(rules: Rules, day: Day) -> Question? {
  if not obeys(rules, Counters(), day.spans) { return none }
  Question { rules, day }
}

// The counters at any minute, if the driver drives on from the end of the history.
pub fn Question.counters_at(self, minute: Int) -> Counters {
  Counters().at(@rules, @day.spans, minute)
}

pub fn Question.counters_now(self) -> Counters { @counters_at(@day.now()) }

// What each span counted as. Driving and loading count as nothing.
pub fn Question.credits(self) -> List<Credit> {
  var counters = Counters(), credits = List<Credit>()
  for span in @day.spans {
    is_pause = span.activity == :pause
    credits.push(if is_pause { counters.credit(@rules, span.minutes) } else { :nothing })
    counters = counters.after(@rules, span.activity, span.minutes)
  }

  credits
}

// The last minute on the strip. It doesn't follow the answer, so it gives nothing away.
pub fn Question.horizon(self) -> Int { @day.now() + @rules.wheel + 30 }

pub fn Question.can_mark(self, minute: Int) -> Bool { @day.now() <= minute <= @horizon() }

// The minute at which one limit would be reached, or none if it's switched off.
pub fn Question.deadline(self, limit: Limit) -> Int? {
  @day.now() + (try @counters_now().left(@rules, limit))
}

// The latest minute at which driving must stop.
pub fn Question.answer(self) -> Int {
  // It's the earliest minute of the whole day at which any displayed limit is reached.
  claim is_at_a_limit(@rules, @counters_at(result))
  claim every minute in 0..result { is_under_every_limit(@rules, @counters_at(minute)) }

  // That comes after the history, which therefore obeys the rules, and it's on the strip.
  claim @day.now() < result < @horizon()

  proof ends_with_room(@rules, Counters(), @day.spans)
  answer = @day.now() + @counters_now().room(@rules)
  prove every minute in 0..answer { @counters_at(minute).room(@rules) > 0 } by {
    if minute <= @day.now() {
      has_room_throughout(@rules, Counters(), @day.spans, minute)
    } else {
      drives_on(@rules, Counters(), @day.spans, minute)
      prove @counters_at(minute) == @counters_now().after(@rules, :driving, minute - @day.now())
    }
  }

  answer
}

// The limits that are reached at the answer. There's more than one only if they tie.
pub fn Question.first_limits(self) -> List<Limit> {
  Limit.all.filter(limit => @deadline(limit) == @answer())
}

// Whether the next leg can be driven by someone who has to stop at this minute.
pub fn Question.leg_fits(self, stop: Int) -> Bool { @day.now() + @day.leg.minutes <= stop }

spec fn is_under_every_limit(rules: Rules, counters: Counters) -> Bool {
  every limit: Limit {
    if rules.allowance(limit) is some(most) { counters.count(limit) < most }
  }
}

spec fn is_at_a_limit(rules: Rules, counters: Counters) -> Bool {
  any limit: Limit { rules.allowance(limit) == counters.count(limit) }
}

// `obeys` looks only at the end of each span, and that's enough for every minute in between.
proof fn has_room_throughout(rules: Rules, from: Counters, spans: [Span], minute: Int) {
  require obeys(rules, from, spans)
    and 0 <= minute <= length(spans)
    and from.shift + minute <= Int.max_value()
  claim from.at(rules, spans, minute).room(rules) > 0

  span = spans.first() else return
  next = from.after(rules, span.activity, span.minutes)
  if minute > span.minutes {
    has_room_throughout(rules, next, spans[1..], minute - span.minutes)
  }
}

proof fn ends_with_room(rules: Rules, from: Counters, spans: [Span]) {
  require obeys(rules, from, spans) and from.shift + length(spans) <= Int.max_value()
  claim 0 < from.at(rules, spans, length(spans)).room(rules) <= rules.wheel

  span = spans.first() else return
  ends_with_room(rules, from.after(rules, span.activity, span.minutes), spans[1..])
}

// After the history, the counters are those at its end, plus the minutes driven since.
proof fn drives_on(rules: Rules, from: Counters, spans: [Span], minute: Int) {
  require minute > length(spans) and from.shift + minute <= Int.max_value()
  claim from.at(rules, spans, minute)
    == from.at(rules, spans, length(spans)).after(rules, :driving, minute - length(spans))

  span = spans.first() else return
  drives_on(
    rules,
    from.after(rules, span.activity, span.minutes),
    spans[1..],
    minute - span.minutes,
  )
}
