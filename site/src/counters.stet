// The running counters that a dispatcher has to keep in her head.
import json { Json }
import ./rules { Limit, Rules }

pub table Activity | title: Str {
  driving          | "Driving"
  loading          | "Loading"
  pause            | "Pause"
}

Activity is Json

pub type SpanLength = Int where 1 <= it <= 24 * 60

// One unbroken stretch of a single activity.
pub data Span is Json { activity: Activity, minutes: SpanLength }

pub type Counters {
  pub readonly wheel: Int = 0,
  pub readonly work: Int = 0,
  pub readonly daily: Int = 0,
  pub readonly shift: Int = 0,
  // Whether the first part of a split break has been taken since the last break.
  pub readonly has_first_part: Bool = false,
}
  claim 0 <= @wheel <= @work <= @shift and @wheel <= @daily <= @shift

// The counters at clock-in.
pub fn Counters.new() -> Counters { Counters {} }

// What a pause counts as.
pub table Credit | is_break: Bool | caption: Str | meaning: Str {
  full_break     | true           | "Break"      | "a full break"
  second_part    | true           | "Part 2"     | "completes a split break"
  first_part     | false          | "Part 1"     | "only starts a split break"
  nothing        | false          | "Short"      | "too short to count"
}

pub fn Counters.count(self, limit: Limit) -> Int {
  match limit {
    :wheel => @wheel
    :work => @work
    :daily => @daily
    :shift => @shift
  }
}

// What a pause of this length would count as, if it began now.
pub fn Counters.credit(self, rules: Rules, minutes: Int) -> Credit {
  claim result.is_break
    == (minutes >= rules.full_break
      or (@has_first_part and rules.split is some(split) and minutes >= split.second))

  if minutes >= rules.full_break { return :full_break }
  split = rules.split else return :nothing
  if @has_first_part {
    return if minutes >= split.second { :second_part } else { :nothing }
  }

  if minutes >= split.first { :first_part } else { :nothing }
}

// The counters after this many minutes of one activity.
pub fn Counters.after(self, rules: Rules, activity: Activity, minutes: Int) -> Counters {
  require minutes >= 0

  // Nothing winds back the day's driving or the shift.
  claim result.shift == @shift + minutes
  claim result.daily == @daily + (if activity == :driving { minutes } else { 0 })

  // Only a break winds back the other two.
  claim if activity == :pause and @credit(rules, minutes).is_break {
    result.wheel == 0 and result.work == 0 and not result.has_first_part
  } else {
    result.wheel == @wheel + (if activity == :driving { minutes } else { 0 })
      and result.work == @work + (if activity == :pause { 0 } else { minutes })
  }

  // A split is begun by a long enough pause that isn't a break, and lasts until the next break.
  claim if activity != :pause or not @credit(rules, minutes).is_break {
    result.has_first_part
      == (@has_first_part
        or (activity == :pause and rules.split is some(split) and minutes >= split.first))
  }

  shift = @shift + minutes
  match activity {
    :driving => Counters {
      ..self,
      shift,
      wheel: @wheel + minutes,
      work: @work + minutes,
      daily: @daily + minutes,
    }
    :loading => Counters { ..self, shift, work: @work + minutes }
    :pause => match @credit(rules, minutes) {
      :full_break | :second_part => Counters { shift, daily: @daily }
      :first_part => Counters { ..self, shift, has_first_part: true }
      :nothing => Counters { ..self, shift }
    }
  }
}

// The counters at a minute of these spans. After the last one, the driver drives on.
pub fn Counters.at(self, rules: Rules, spans: [Span], minute: Int) -> Counters {
  require minute >= 0 and @shift + minute <= Int.max_value()
  claim result.shift == @shift + minute
  claim never panics except ["deep recursion"]

  span = spans.first() else return @after(rules, :driving, minute)
  if minute <= span.minutes { return @after(rules, span.activity, minute) }
  @after(rules, span.activity, span.minutes).at(rules, spans[1..], minute - span.minutes)
}

// How far a counter is from its limit, or none if that's switched off.
pub fn Counters.left(self, rules: Rules, limit: Limit) -> Int? {
  (try rules.allowance(limit)) - @count(limit)
}

// How long the driver could drive from here before some limit is reached.
pub fn Counters.least_left(self, rules: Rules) -> Int {
  claim every limit: Limit {
    if @left(rules, limit) is some(left) { result <= left }
  }

  claim any limit: Limit { @left(rules, limit) == result }

  var least = rules.wheel - @wheel
  if rules.work is some(work) { least = min(least, work - @work) }
  if rules.daily is some(daily) { least = min(least, daily - @daily) }
  if rules.shift is some(shift) { least = min(least, shift - @shift) }
  least
}
