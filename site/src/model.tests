// A slow, plain reading of the rules, which shares no arithmetic with the page. It writes the day
// out minute by minute, and counts the minutes since the last break afresh each time.
import ./counters { Activity, Span }
import ./rules { Rules }

// The earliest minute at which a limit is reached, if the driver drives on after the spans. With
// `habit`, it's as reckoned by someone who takes any pause that long for a break.
pub fn first_minute_at_a_limit(rules: Rules, spans: [Span], habit: Int? = none) -> Int {
  var log = spans.flat_map(span => List.filled(span.minutes, span.activity))
  log.extend(List.filled(rules.wheel, Activity.driving))
  ends = break_ends(rules, spans, habit: habit)
  for minute in 1..=log.size {
    since_break = log[(ends.last_where(end => end <= minute) else 0)..minute]
    if since_break.count(it => it == :driving) == rules.wheel
        or since_break.count(it => it != :pause) == rules.work
        or log[..minute].count(it => it == :driving) == rules.daily
        or minute == rules.shift {
      return minute
    }
  }

  panic("wheel time is always reached")
}

// Pauses a minute at a time until the history ends in a break.
pub fn rested(rules: Rules, spans: [Span]) -> List<Span> {
  var history: List<Span> = spans
  while not break_ends(rules, history).has(history.sum(span => Int(span.minutes))) {
    if history.last()?.activity == :pause {
      history[history.size - 1].minutes += 1
    } else {
      history.push(Span { activity: :pause, minutes: 1 })
    }
  }

  history
}

fn break_ends(rules: Rules, spans: [Span], habit: Int? = none) -> List<Int> {
  var ends = List<Int>(), earlier_pauses = List<Int>(), minute = 0
  for span in spans {
    minute += span.minutes
    if span.activity != :pause { continue }
    ends_a_split = rules.split is some(split)
      and span.minutes >= split.second
      and earlier_pauses.any(earlier => earlier >= split.first)
    if span.minutes >= (habit else rules.full_break) or ends_a_split {
      ends.push(minute)
      earlier_pauses.clear()
    } else {
      earlier_pauses.push(span.minutes)
    }
  }

  ends
}
