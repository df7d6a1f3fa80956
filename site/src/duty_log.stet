// Reads a duty log that was typed or pasted, with a span to a line: "06:00-06:30 loading".
import unicode
import ./clock
import ./counters { Activity, Span }
import ./day { TimeOfDay }

pub const most_lines = 100

// A line that ends at an earlier time than it starts runs past midnight.
pub data Line { from: TimeOfDay, to: TimeOfDay, activity: Activity } where from != to

pub fn Line.minutes(self) -> Int { (@to - @from).floor_mod(24 * 60) }

pub type LineFault =
  | bad_times
  | bad_activity
  | no_length
  // It leaves a gap or an overlap. On a clock that wraps round, either can pass for the other.
  | wrong_start(found: TimeOfDay, expected: TimeOfDay)

// A line's number counts from one, and counts blank lines.
pub type LogFault = no_spans | too_many(count: Int) | in_line(number: Int, fault: LineFault)

// The log's lines, each of which starts where the one before ended.
pub fn read_lines(log: Str) -> List<Line> fails LogFault {
  texts = log.lines()
  count = texts.count(text => not is_blank(text))
  if count == 0 { fail LogFault.no_spans }
  if count > most_lines { fail LogFault.too_many(count) }

  var lines = List<Line>()
  for index, text in texts {
    if is_blank(text) { continue }
    line = read_line(text) catch fault { fail LogFault.in_line(index + 1, fault) }
    if lines.last() is some(before) and line.from != before.to {
      fail LogFault.in_line(index + 1, :wrong_start(line.from, before.to))
    }

    lines.push(line)
  }

  lines
}

fn is_blank(text: Str) -> Bool { unicode.trim(text).is_empty() }

fn read_line(text: Str) -> Line fails LineFault {
  plain = text.replace("–", "-")
  (start, some(rest)) = plain.cut('-') else fail LineFault.bad_times
  words = unicode.words(rest)
  from = clock.read_time(unicode.trim(start)) else fail LineFault.bad_times
  to = clock.read_time(words.first() else fail LineFault.bad_times) else fail LineFault.bad_times
  name = words.get(1) else fail LineFault.bad_activity
  activity = Activity.from_name(name.lower_ascii()) else fail LineFault.bad_activity
  if from == to { fail LineFault.no_length }
  Line { from, to, activity }
}

pub fn length(lines: [Line]) -> Int { lines.sum(line => line.minutes()) }

// Neighboring lines of one activity become one span.
pub fn spans(lines: [Line]) -> List<Span> {
  require length(lines) <= day.longest_history

  var joined = List<Span>()
  for line in lines {
    if joined.last()?.activity == line.activity {
      joined[joined.size - 1].minutes += line.minutes()
    } else {
      joined.push(Span { activity: line.activity, minutes: line.minutes() })
    }
  }

  joined
}
