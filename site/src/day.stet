// A driver's day, up to the moment when the dispatcher is asked about it.
import json { Json }
import ./clock { minutes_a_day }
import ./counters { Span }

pub const longest_history = 15 * 60

// Like a span's length, this is saved, so its bound is written out. With a name in its place,
// `stet check` can't prove that every save is still read.
pub type TimeOfDay = Int where 0 <= it < 24 * 60

pub type LegLength = Int where 1 <= it <= 8 * 60 + 30

// The next leg, which the dispatcher has to give out or hold back.
pub data Leg is Json { to: Text, minutes: LegLength }

// Apart from `clock_in`, every minute in the program is counted from the start of the first span.
pub data Day is Json { driver: Text, clock_in: TimeOfDay, spans: List<Span>, leg: Leg }
  where length(spans) <= longest_history and has_whole_spans(spans)

pub fn length(spans: [Span]) -> Int { spans.sum(span => Int(span.minutes)) }

// Two pauses in a row would look like one, and be counted as two.
pub fn has_whole_spans(spans: [Span]) -> Bool {
  claim result == every i in 1..spans.size { spans[i - 1].activity != spans[i].activity }

  for i in 1..spans.size {
    if spans[i - 1].activity == spans[i].activity { return false }
  }

  true
}

// The minute at which the history ends, and the question is asked.
pub fn Day.now(self) -> Int { length(@spans) }

pub fn Day.start_of(self, index: Int) -> Int { length(@spans[..index]) }
pub fn Day.end_of(self, index: Int) -> Int { length(@spans[..index + 1]) }

// What the depot's clock says at a minute of this day.
pub fn Day.time(self, minute: Int) -> Text { clock.time(@clock_in + minute) }

// The first minute from now on at which the clock shows what was typed.
pub fn Day.read_time(self, text: Str) -> Int? {
  @now() + ((try clock.read_time(text)) - @clock_in - @now()).floor_mod(minutes_a_day)
}
