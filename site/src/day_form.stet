// A real driver's day as it's typed, which may not make sense yet.
import json { Json }
import unicode
import ./clock
import ./day { Day, Leg, LegLength, TimeOfDay, longest_history }
import ./duty_log { LineFault, LogFault }
import ./question { Question, ask, first_breach }
import ./rules { Limit, Rules }

const longest_name = 30

pub data DayForm is Json { driver: Text = "", to: Text = "", leg: Text = "", log: Text = "" }

// If several apply, the one that's given is the first here.
pub type Refusal =
  | bad_driver
  | bad_destination
  | bad_leg
  | bad_log(LogFault)
  | too_long(minutes: Int)
  | reaches(limits: List<Limit>, time: TimeOfDay)

pub fn DayForm.question(self, rules: Rules) -> Question fails Refusal {
  day = @day()
  if ask(rules, day) is some(question) { return question }
  (minute, limits) = first_breach(rules, day)
  fail Refusal.reaches(limits, (day.clock_in + minute) % (24 * 60))
}

// The day that the form describes, whatever the rules.
fn DayForm.day(self) -> Day fails Refusal {
  driver = read_name(@driver) else fail Refusal.bad_driver
  to = read_name(@to) else fail Refusal.bad_destination
  minutes = read_leg(@leg) else fail Refusal.bad_leg
  lines = duty_log.read_lines(@log) catch fault { fail Refusal.bad_log(fault) }
  if duty_log.length(lines) > longest_history { fail Refusal.too_long(duty_log.length(lines)) }
  Day { driver, clock_in: lines[0].from, spans: duty_log.spans(lines), leg: Leg { to, minutes } }
}

fn read_name(text: Str) -> Text? {
  name = unicode.trim(text)
  if 1 <= name.char_count() <= longest_name { name } else { none }
}

fn read_leg(text: Str) -> LegLength? { LegLength.of(try clock.read_length(text, 1)) }

pub fn Refusal.words(self) -> Text {
  match self {
    :bad_driver => "Write the driver's name, in 1 to {longest_name} characters."
    :bad_destination => "Write the leg's destination, in 1 to {longest_name} characters."
    :bad_leg => "Write the leg's length, from 1 min to 8h30, such as 2h15 or 45 min."
    :bad_log(:no_spans) => "The log has no spans. Write one to a line, such as 06:00-06:30 loading."
    :bad_log(:too_many(count)) =>
      "The log has too many spans: {count}, and the most is {duty_log.most_lines}."
    :bad_log(:in_line(number, fault)) => "Line {number} {what_is_wrong(fault)}"
    :too_long(minutes) =>
      "The history is {clock.length(minutes)} long, which is over {clock.length(longest_history)}."
    :reaches(limits, time) => {
      names = limits.map(limit => limit.title.lower_ascii()).join(" and ")
      verb = if limits.size == 1 { "is" } else { "are" }
      "In this log, {names} {verb} reached at {clock.time(time)}. A history has to stay under every limit."
    }
  }
}

fn what_is_wrong(fault: LineFault) -> Text {
  match fault {
    :bad_times => "can't be read. Begin it with two times and a space, as in 06:00-06:30 loading."
    :bad_activity => "needs an activity after its times: driving, loading or pause."
    :no_length => "has no length. It ends at the time that it starts."
    :wrong_start(found, expected) => "should start at {clock.time(expected)}, where the line before it ended, and not at {clock.time(found)}. A log can't have a gap or an overlap."
  }
}
