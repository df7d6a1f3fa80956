// Makes up days at random. Nothing here is trusted: `question.ask` checks what's used.
import random { Rng }
import ./counters { Activity, Counters, Span, SpanLength }
import ./day { longest_history }
import ./rules { Rules }

const most_spans = 24
const odd_scales: List<Int> = [15, 45, 120, 300, 720]

// A mix of these lets any of the limits be the one that comes first.
table Pace | longest_load: Int | loads_in_ten: Int | longest_wait: Int {
  highway  | 45                | 3                 | 15
  docks    | 110               | 6                 | 20
  waiting  | 70                | 4                 | 90
}

// A plausible day's spans from clock-in, for as long as the driver could go on.
pub fn spans(rules: Rules, edit rng: Rng) -> List<Span> {
  pace = Pace.all[rng.below(Pace.all.size)]
  var spans = List<Span>(), counters = Counters()
  while spans.size < most_spans {
    span = next_span(rules, counters, spans.last()?.activity, pace, edit rng)
    counters = counters.after(rules, span.activity, span.minutes)
    if counters.least_left(rules) <= 0 or counters.shift > longest_history { break }
    spans.push(span)
  }

  spans
}

// A day that needn't be plausible, for rules under which a skill takes something odd, such as six
// hours of loading. Each activity has its own scale, and a span that doesn't fit is passed over.
pub fn odd_spans(rules: Rules, edit rng: Rng) -> List<Span> {
  longest = Activity.all.map(_ => odd_scales[rng.below(odd_scales.size)])
  var kept = List<Span>(), counters = Counters()
  for _ in 0..most_spans {
    activity = Activity.all[rng.below(Activity.all.size)]
    if kept.last()?.activity == activity { continue }
    minutes = fives(5, longest[Int(activity)], edit rng)
    after = counters.after(rules, activity, minutes)
    if after.least_left(rules) <= 0 or after.shift > longest_history { continue }
    kept.push(Span { activity, minutes })
    counters = after
  }

  kept
}

// The same day with one span up to half an hour longer or shorter, if that can be.
pub fn stretched(original: [Span], edit rng: Rng) -> List<Span>? {
  index = rng.below(original.size)
  resized(original, index, try SpanLength.of(original[index].minutes + 5 * rng.between(-6, 6)))
}

// The same day with one span this long, if that can be.
pub fn resized(original: [Span], index: Int, minutes: SpanLength) -> List<Span>? {
  var changed: List<Span> = original
  changed[index].minutes = minutes
  if day.length(changed) <= longest_history { changed } else { none }
}

// A length from low to high, in steps of five minutes so that the sums can be done in the head.
pub fn fives(low: Int, high: Int, edit rng: Rng) -> Int {
  first = max(1, low.ceil_div(5))
  5 * rng.between(first, max(first, high / 5))
}

fn next_span(rules: Rules, counters: Counters, last: Activity?, pace: Pace, edit rng: Rng) -> Span {
  until_break = min(rules.wheel - counters.wheel, counters.left(rules, :work) else rules.wheel)
  if until_break < rules.wheel / 5 and last != :pause {
    return Span { activity: :pause, minutes: break_length(rules, counters, pace, edit rng) }
  }

  activity = next_activity(last, pace, edit rng)
  minutes = match activity {
    :driving => fives(rules.wheel / 7, min(rules.wheel * 3 / 5, until_break - 10), edit rng)
    :loading => load_length(rules, counters, pace, edit rng)
    :pause if rng.below(4) == 0 => break_length(rules, counters, pace, edit rng)
    :pause => short_length(rules, edit rng)
  }

  Span { activity, minutes }
}

fn next_activity(last: Activity?, pace: Pace, edit rng: Rng) -> Activity {
  wants_load = rng.below(10) < pace.loads_in_ten
  match last {
    none => if wants_load { :loading } else { :driving }
    some(:driving) => if wants_load { :loading } else { :pause }
    some(:loading) => if rng.below(4) == 0 { :pause } else { :driving }
    some(:pause) => if wants_load and rng.below(2) == 0 { :loading } else { :driving }
  }
}

// Where breaks are long, so are loadings, or none could be taken for a break.
fn load_length(rules: Rules, counters: Counters, pace: Pace, edit rng: Rng) -> Int {
  longest = pace.longest_load + max(0, rules.full_break - 45)
  work_left = counters.left(rules, :work) else return fives(20, longest, edit rng)
  fives(20, min(longest, work_left - 10), edit rng)
}

// A pause that does clear the counters, and is often only just long enough.
fn break_length(rules: Rules, counters: Counters, pace: Pace, edit rng: Rng) -> Int {
  if counters.has_first_part and rules.split is some(split) and rng.below(4) > 0 {
    return split.second + 5 * rng.below(2)
  }

  rules.full_break + (if rng.below(3) == 0 { 0 } else { fives(5, pace.longest_wait, edit rng) })
}

// A pause that's under a full break, and mostly right at one of the rules' edges.
fn short_length(rules: Rules, edit rng: Rng) -> Int {
  var lengths: List<Int> = [rules.full_break - 5, fives(10, rules.full_break - 5, edit rng)]
  if rules.split is some(split) {
    lengths.extend([split.first - 5, split.first, split.first, split.second - 5, split.second])
  }

  max(5, lengths[rng.below(lengths.size)])
}
