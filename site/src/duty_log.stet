// Reads a duty log that was typed or pasted, with a span to a line: "06:00-06:30 loading".
import unicode
import ./book
import ./clock
import ./counters { Activity, Span }
import ./day { TimeOfDay }

pub const most_lines = 100
const letters = ascii_set_where(byte => byte is 'a'..='z')

// A line that ends at an earlier time than it starts runs past midnight.
pub data Line { from: TimeOfDay, to: TimeOfDay, activity: Activity } where from != to

pub fn Line.minutes(self) -> Int { (@to - @from).floor_mod(clock.minutes_a_day) }

pub type LineFault =
  | bad_times
  | bad_activity
  | several_spans
  | no_length
  // It leaves a gap or an overlap. On a clock that wraps round, either can pass for the other.
  | wrong_start(found: TimeOfDay, expected: TimeOfDay)

// A line's number counts from one, and counts blank lines.
pub type LogFault = no_spans | too_many(count: Int) | in_line(number: Int, fault: LineFault)

// The log's lines, each of which starts where the one before ended.
pub fn read_lines(log: Str) -> List<Line> fails LogFault {
  claim succeeds == is_well_formed(log)
  claim if succeeds {
    result == written(log.lines()) and not result.is_empty() and is_unbroken(result)
  }

  texts = log.lines()
  count = texts.count(text => not is_blank(text))
  if count == 0 { fail LogFault.no_spans }
  if count > most_lines { fail LogFault.too_many(count) }

  var lines = List<Line>()
  for index, text in texts {
    invariant lines == written(texts[..index]) and is_unbroken(lines)
    invariant every earlier in texts[..index] { is_blank(earlier) or line_in(earlier) is not none }

    if is_blank(text) { continue }
    line = read_line(text) catch fault { fail LogFault.in_line(index + 1, fault) }
    if lines.last() is some(before) and line.from != before.to {
      prove written(texts) == lines + [line] + written(texts[index + 1..])
      prove written(texts)[lines.size] == line and written(texts)[lines.size - 1] == before
      fail LogFault.in_line(index + 1, :wrong_start(line.from, before.to))
    }

    lines.push(line)
  }

  lines
}

pub spec fn is_well_formed(log: Str) -> Bool {
  texts = log.lines()
  1 <= texts.count(text => not is_blank(text)) <= 100
    and (every text in texts { is_blank(text) or line_in(text) is not none })
    and is_unbroken(written(texts))
}

pub spec fn written(texts: [Str]) -> [Line] { texts.filter_map(text => line_in(text)) }

spec fn line_in(text: Str) -> Line? {
  if not is_blank(text) and read_line(text) returns line { line } else { none }
}

pub spec fn is_unbroken(lines: [Line]) -> Bool {
  every i in 1..lines.size { lines[i].from == lines[i - 1].to }
}

fn is_blank(text: Str) -> Bool { unicode.trim(text).is_empty() }

fn read_line(text: Str) -> Line fails LineFault {
  plain = text.replace("–", "-")
  (start, some(rest)) = plain.cut('-') else fail LineFault.bad_times
  words = unicode.words(rest)
  from = clock.read_time(unicode.trim(start)) else fail LineFault.bad_times
  to = clock.read_time(words.first() else fail LineFault.bad_times) else fail LineFault.bad_times
  name = words.get(1) else fail LineFault.bad_activity
  activity = Activity.from_name(name.lower_ascii()) else fail LineFault.bad_activity
  if holds_span(rest) { fail LineFault.several_spans }
  if from == to { fail LineFault.no_length }
  Line { from, to, activity }
}

// Whether two joined times and an activity are anywhere in this text. A line break that was lost
// may leave no space, so they can touch what's around them, as in "1h4008:10-08:55 pause,".
fn holds_span(text: Str) -> Bool {
  parts = text.split('-').list()
  for i in 1..parts.size {
    [to, name, ..] = unicode.words(parts[i]) else continue
    if ends_in_time(parts[i - 1])
        and clock.read_time(to) is not none
        and begins_with_activity(name) {
      return true
    }
  }

  false
}

// A time is from "600" to "06:00" long.
fn ends_in_time(text: Str) -> Bool {
  bytes = unicode.trim(text).bytes
  [3, 4, 5].any(
    size => bytes[max(0, bytes.size - size)..].utf8() is some(end)
      and clock.read_time(end) is not none
  )
}

fn begins_with_activity(word: Str) -> Bool {
  name = word.lower_ascii()
  Activity.from_name(name.first_bytes(name.bytes.skip(0, letters))) is not none
}

pub fn length(lines: [Line]) -> Int { lines.sum(line => line.minutes()) }

// Neighboring lines of one activity become one span.
pub fn spans(lines: [Line]) -> List<Span> {
  require length(lines) <= day.longest_history
  proved require not lines.is_empty() and is_unbroken(lines)
  claim day.has_whole_spans(result) and book.elapsed(result) == length(lines)
  claim (lines[0].from + book.elapsed(result)) % book.minutes_a_day == lines[lines.size - 1].to
  claim tells(lines, lines[0].from, result)

  var joined = List<Span>()
  for i, line in lines {
    invariant day.has_whole_spans(joined) and book.elapsed(joined) == length(lines[..i])
    invariant if i > 0 {
      (lines[0].from + book.elapsed(joined)) % book.minutes_a_day == lines[i - 1].to
    }

    invariant tells(lines[..i], lines[0].from, joined)

    if joined.last()?.activity == line.activity {
      joined[joined.size - 1].minutes += line.minutes()
    } else {
      joined.push(Span { activity: line.activity, minutes: line.minutes() })
    }
  }

  joined
}

// Whether a history has just the minutes that these lines cover on the clock, each with its line's
// activity.
pub spec fn tells(lines: [Line], clock_in: Int, history: [Span]) -> Bool {
  every minute in 0..book.minutes_a_day {
    time = (clock_in + minute) % book.minutes_a_day
    (minute < book.elapsed(history)) == (any line in lines { covers(line, time) })
      and every line in lines {
        not covers(line, time) or book.activity_at(history, minute) == line.activity
      }
  }
}

spec fn covers(line: Line, time: Int) -> Bool {
  if line.from < line.to {
    line.from <= time < line.to
  } else {
    time >= line.from or time < line.to
  }
}
