// What if the driver takes a break before the leg?
import ./book
import ./counters { Counters, Span }
import ./day { Day, longest_history }
import ./question { Question, ask, counts_by_the_book, obeys }
import ./rules { Rules }

// A rest is never longer than a break.
pub type RestLength = Int where 1 <= it <= 120

// Why a day can't be asked again after a rest. If both apply, it's the first.
pub type Obstacle = reaches_shift | too_long

// The fewest minutes of pause that would end the history in a break, unless it ends in one already.
pub fn shortest(question: Question) -> RestLength? {
  spec spans = question.day.spans
  claim never panics except ["deep recursion"]
  claim (result is none) == book.ends_in_break(question.rules, spans)
  claim if result is some(minutes) {
    book.ends_in_break(question.rules, book.with_rest(spans, minutes))
      and every fewer in 1..minutes {
        not book.ends_in_break(question.rules, book.with_rest(spans, fewer))
      }
  }

  // One pause can't be both parts of a split, so a first part has to come before this one.
  (rules, paused) = (question.rules, last_pause(question.day))
  proof book.cut_between_spans(spans, spans.size - (if paused > 0 { 1 } else { 0 }))
  proof counts_by_the_book(rules, spans, question.day.now() - paused)
  has_first_part = question.counters_at(question.day.now() - paused).has_first_part
  needed: Int = if has_first_part and rules.split is some(split) {
    split.second
  } else {
    rules.full_break
  }

  if paused >= needed { none } else { needed - paused }
}

// The same day and leg, asked again after this many minutes of pause.
pub fn after(question: Question, minutes: RestLength) -> Question fails Obstacle {
  spec history = question.day.spans
  spec now = book.elapsed(history)
  spec reaches_shift = question.rules.shift is some(most) and now + minutes >= most
  claim never panics except ["deep recursion", Counters.after]
  claim fails == (reaches_shift or now + minutes > 15 * 60)
  claim if fails obstacle { (obstacle == :reaches_shift) == reaches_shift }
  claim if succeeds {
    result.rules == question.rules
      and result.day == Day { ..question.day, spans: result.day.spans }
      and result.day.spans == book.with_rest(history, minutes)
  }

  // A rest adds only pause, and every earlier minute stays as it was.
  claim if succeeds {
    book.elapsed(result.day.spans) == now + minutes and every minute in 0..now + minutes {
      book.activity_at(result.day.spans, minute)
        == (if minute < now { book.activity_at(history, minute) } else { some(:pause) })
    }
  }

  (rules, day) = (question.rules, question.day)
  if rules.shift is some(shift) and day.now() + minutes >= shift { fail Obstacle.reaches_shift }
  if day.now() + minutes > longest_history { fail Obstacle.too_long }

  paused = last_pause(day)
  var spans = copy day.spans
  if paused > 0 { _ = spans.pop() }
  spans.push(Span { activity: :pause, minutes: paused + minutes })
  proof still_obeys(rules, Counters(), day.spans, minutes)
  prove spans == book.with_rest(day.spans, minutes)
  ask(rules, Day { ..day, spans }) else panic("a pause can reach no limit but the shift's")
}

// The length of the pause that the history ends in, or 0 if the driver is still working.
fn last_pause(day: Day) -> Int {
  if day.spans.last() is some(last) and last.activity == :pause { last.minutes } else { 0 }
}

// A pause adds to no counter but the shift's.
proof fn still_obeys(rules: Rules, from: Counters, spans: [Span], minutes: RestLength) {
  require obeys(rules, from, spans)
    and from.shift + book.elapsed(spans) + minutes <= longest_history
  require if rules.shift is some(most) { from.shift + book.elapsed(spans) + minutes < most }
  claim obeys(rules, from, book.with_rest(spans, minutes))

  span = spans.first() else return
  if spans.size == 1 and span.activity == :pause { return }
  still_obeys(rules, from.after(rules, span.activity, span.minutes), spans[1..], minutes)
}
