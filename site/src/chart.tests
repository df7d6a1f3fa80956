import ./builder
import ./day { Day }
import ./helpers { drive, load, pause, question_of }
import ./rules { invented }
import ./skills { Skill }

test "hours and marks go by the clock, whenever the day began" {
  on_the_hour = question_of([drive(60), load(20)])
  question = Question { ..on_the_hour, day: Day { ..on_the_hour.day, clock_in: 5 * 60 + 42 } }
  expect hours(question) == [18, 78, 138, 198, 258, 318]
  expect question.day.time(minute_ahead(question, 0.5)) == "09:15"
  expect [minute_ahead(question, -1.0), minute_ahead(question, 2.0)] == [80, 350]
}

// The count that a line shows at a minute, read off between the corners on either side.
fn read_off(line: [Corner], minute: Int) -> Int? {
  next = try line.find_where(corner => corner.0 >= minute)
  (to, high) = line[next]
  if to == minute { return high }
  (from, low) = try line.get(next - 1)
  low + (high - low) * (minute - from) / (to - from)
}

test "on a dealt day, each line shows its count at every minute, and a slip's ends at her mark" (
  skill: Skill,
  seed: u32,
) {
  set_time_limit(120s)
  question = builder.deal(invented, :any_slip(skill), 7, seed) else panic("no day for {skill.name}")
  for limit in Limit.all {
    line = true_line(question, limit, 0, question.answer())
    for minute in 0..=question.answer() {
      expect read_off(line, minute) == question.counters_at(minute).count(limit)
    }
  }

  for slip in slips.that_matter(question) {
    mark = slip.mark(question)
    for limit in Limit.all {
      line = believed_line(question, limit, slip)
      expect line.is_empty() or line.last()?.0 == mark
      for minute in 0..=mark {
        shown = read_off(line, minute) else question.counters_at(minute).count(limit)
        expect shown == slip.count_at(question, limit, minute)
      }
    }
  }
}

test "a pause that's credited as the history ends is still drawn" {
  question = question_of([drive(100), pause(10)])
  expect believed_line(question, :wheel, :credited_pause(1)) == [(109, 100), (110, 0), (350, 240)]
}
