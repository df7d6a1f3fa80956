// A real driver's day as it's typed, which may not make sense yet.
import json { Json }
import unicode
import ./book
import ./clock
import ./day { Day, Leg, LegLength, TimeOfDay, longest_history }
import ./duty_log { LineFault, LogFault }
import ./question { Question, ask, first_breach }
import ./rules { Limit, Rules, limit_names }

const longest_name = 30

pub data DayForm { driver: Text = "", to: Text = "", leg: Text = "", duty_log: Text = "" }
pub DayForm is Json { duty_log as "log" }

// If several apply, the one that's given is the first here.
pub type Refusal =
  | bad_driver
  | bad_destination
  | bad_leg
  | bad_log(LogFault)
  | too_long(minutes: Int)
  | reaches(limits: List<Limit>, time: TimeOfDay)

pub fn DayForm.question(self, rules: Rules) -> Question fails Refusal {
  // The question is the one that a dealt day with this history would make, and has its answer.
  claim if succeeds { @day() returns typed and ask(rules, typed) == result }
  claim if @day() fails refusal { fails refusal }

  // A well-formed day is refused just if it reaches a limit. The time that's named is the earliest,
  // and comes with every limit that's reached then.
  claim if @day() returns typed {
    fails == any minute in 0..=book.elapsed(typed.spans) {
      book.is_any_reached(rules, typed.spans, minute)
    }
  }

  claim if @day() returns typed and fails refusal {
    refusal is :reaches(limits, time) and any first in 0..=book.elapsed(typed.spans) {
      time == (typed.clock_in + first) % book.minutes_a_day
        and not limits.is_empty()
        and (every limit: Limit {
          limits.has(limit) == book.is_reached(rules, typed.spans, limit, first)
        })
        and every minute in 0..first { not book.is_any_reached(rules, typed.spans, minute) }
    }
  }

  day = @day()
  if ask(rules, day) is some(question) { return question }
  (minute, limits) = first_breach(rules, day)
  fail Refusal.reaches(limits, (day.clock_in + minute) % clock.minutes_a_day)
}

// The day that the form describes, whatever the rules.
fn DayForm.day(self) -> Day fails Refusal {
  spec lines_typed = duty_log.written(@duty_log.lines())
  claim succeeds
    == (read_name(@driver) is not none
      and read_name(@to) is not none
      and read_leg(@leg) is not none
      and duty_log.is_well_formed(@duty_log)
      and lines_typed.sum(line => line.minutes()) <= 15 * 60)
  claim if fails refusal { refusal is not :reaches(_, _) }

  // It runs from the log's first time to its last, with the log's activity in every minute.
  claim if succeeds {
    result.clock_in == lines_typed[0].from
      and (result.clock_in + result.now()) % book.minutes_a_day
        == lines_typed[lines_typed.size - 1].to
      and duty_log.tells(lines_typed, result.clock_in, result.spans)
  }

  driver = read_name(@driver) else fail Refusal.bad_driver
  to = read_name(@to) else fail Refusal.bad_destination
  minutes = read_leg(@leg) else fail Refusal.bad_leg
  lines = duty_log.read_lines(@duty_log) catch fault { fail Refusal.bad_log(fault) }
  if duty_log.length(lines) > longest_history { fail Refusal.too_long(duty_log.length(lines)) }
  Day { driver, clock_in: lines[0].from, spans: duty_log.spans(lines), leg: Leg { to, minutes } }
}

fn read_name(text: Str) -> Text? {
  name = unicode.trim(text)
  if 1 <= name.char_count() <= longest_name { name } else { none }
}

fn read_leg(text: Str) -> LegLength? { LegLength.of(try clock.read_length(text, 1)) }

pub fn Refusal.words(self) -> Text {
  match self {
    :bad_driver => "Write the driver's name, in 1 to {longest_name} characters."
    :bad_destination => "Write the leg's destination, in 1 to {longest_name} characters."
    :bad_leg => "Write the leg's length, from 1 min to 8h30, such as 2h15 or 45 min."
    :bad_log(:no_spans) => "The log has no spans. Write one to a line, such as 06:00-06:30 loading."
    :bad_log(:too_many(count)) =>
      "The log has too many spans: {count}, and the most is {duty_log.most_lines}."
    :bad_log(:in_line(number, fault)) => "Line {number} {what_is_wrong(fault)}"
    :too_long(minutes) =>
      "The history is {clock.length(minutes)} long, which is over {clock.length(longest_history)}."
    :reaches(limits, time) => {
      names = limit_names(limits)
      verb = if limits.size == 1 { "is" } else { "are" }
      "In this log, {names} {verb} reached at {clock.time(time)}. A history has to stay under every limit."
    }
  }
}

fn what_is_wrong(fault: LineFault) -> Text {
  match fault {
    :bad_times => "can't be read. Begin it with two times and a space, as in 06:00-06:30 loading."
    :bad_activity => "needs an activity after its times: driving, loading or pause."
    :several_spans => "holds more than one span. Write one span to a line."
    :no_length => "has no length. It ends at the time that it starts."
    :wrong_start(found, expected) => "should start at {clock.time(expected)}, where the line before it ended, and not at {clock.time(found)}. A log can't have a gap or an overlap."
  }
}
