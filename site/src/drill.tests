import ./helpers { form_of, loaded, pause, save_text, split_log }
import ./trainee { first_answer, first_short_pause_mark, results, split_answer, split_now }

// Other files' tests can't build a Drill themselves, so they use these three.
pub fn showing(drill: Drill, question: Question) -> Drill {
  Drill { ..drill, question, attempt: none }
}

// The first day's drill, with these results for one skill.
pub fn after_results(skill: Skill, outcomes: [Bool]) -> Drill {
  var drill = Drill()
  for is_right in outcomes { drill.progress.note(skill, is_right) }
  drill
}

// A drill under these rules, with one result for every skill.
pub fn seen_under(rules: Rules) -> Drill {
  var drill = Drill { question: builder.plain(rules) }
  for skill in Skill.all { drill.progress.note(skill, true) }
  drill
}

test "a minute in the history, or further off than the longest limit, isn't taken" {
  var drill = Drill()
  drill.answer(each(359, 1081))
  expect drill == Drill()
}

test "any rules can be put in force, and survive starting over" (rules: Rules, seed: u32) {
  set_time_limit(120s)
  var drill = Drill()
  drill.answer(first_answer)
  drill.change_rules(rules, seed)
  expect loaded(save_text(drill)) == drill
  drill.start_over(seed)
  expect (drill.question.rules, drill.answered, results(drill)) == (rules, 0, [])
}

test "a day is refused under the rules in force, and nothing changes" {
  var drill = Drill()
  drill.enter(form_of(split_log))
  drill.change_rules(Rules { ..invented, split: none }, 1)
  before = copy drill
  expect drill.enter(form_of(split_log, leg: "1h")) fails :reaches([:wheel], 663)
  expect drill == before
}

test "the entered day is kept through other days and rules, until starting over" {
  var drill = Drill()
  drill.enter(form_of(split_log))
  match each(0..3) {
    0 => drill.next_day(1)
    1 => drill.practice(:shift, 1)
    else => drill.change_rules(Rules { ..invented, wheel: 270 }, 1)
  }

  expect not drill.is_entered() and drill.last_entered == form_of(split_log)
  drill.start_over(1)
  expect drill.last_entered is none
}

test "an answer is only given away on an entered day that hasn't been marked" {
  var drill = Drill()
  if each(false, true) {
    drill.enter(form_of(split_log))
    drill.answer(split_now)
  }

  before = copy drill
  drill.show_answer()
  expect drill == before
}

test "a day whose answer is on show takes no mark until it's entered again" {
  var drill = Drill()
  drill.enter(form_of(split_log))
  drill.show_answer()
  drill.answer(each(split_now, split_answer))
  expect (drill.answered, drill.logbook.size, results(drill)) == (0, 0, [])
  drill.enter(form_of(split_log))
  drill.answer(split_answer)
  expect drill.right == 1
}

// After a rest of 25 minutes on the first day, now is minute 385, with a whole wheel time left.
const rested_answer = 625

test "a rest changes only the day on show, and getting that right counts for no skill" {
  var drill = Drill()
  drill.answer(each(first_answer, first_short_pause_mark))
  before = copy drill
  expect drill.rest_to_try() == 25
  drill.rest_first()
  expect drill.question.day.spans == before.question.day.spans + [pause(25)]
  expect drill == Drill { ..before, question: drill.question, reason: :entered, attempt: none }
  drill.answer(rested_answer)
  expect (drill.answered, drill.right, results(drill)) == (2, before.right + 1, results(before))
  expect drill.logbook.map(attempt => attempt.is_entered) == [false, true]
}

test "no rest is taken before the answer, for a leg that fits, after a break or without room" {
  (log, is_on_show) = each(
    ("06:00-07:19 driving", false),
    ("06:00-07:18 driving", true),
    ("06:00-15:00 pause / 15:00-16:00 driving / 16:00-16:40 pause", true),
    ("06:00-15:00 pause / 15:00-17:20 driving", true),
  )
  var drill = Drill()
  drill.enter(form_of(log))
  if is_on_show { drill.show_answer() }
  before = copy drill
  drill.rest_first()
  expect drill == before
}

test "a leg that fits needs no rest, even if her mark would have held it back" {
  var drill = Drill()
  drill.enter(form_of(split_log))
  drill.answer(split_now)
  expect drill.rest_to_try() is none
}
