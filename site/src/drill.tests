import ./counters { Span }
import ./helpers { drive, form_of, load, loaded, pause, question_of, save_text, split_log }
import ./slips
import ./trainee {
  credit_an_entered_pause, expect_never_cleared, first_answer, first_short_pause_mark,
  mark_by_habit, mark_rightly, practice_pauses_rightly, results,
}
import ./verdict { judge, skills_tested }

// Other files' tests can't build a Drill themselves, so they use these three.
pub fn showing(drill: Drill, question: Question) -> Drill {
  Drill { ..drill, question, attempt: none }
}

// The first day's drill, with these results for one skill.
pub fn after_results(skill: Skill, outcomes: [Bool]) -> Drill {
  var drill = Drill()
  for is_right in outcomes { drill.progress.note(skill, is_right) }
  drill
}

// A drill under these rules, with one result for every skill.
pub fn seen_under(rules: Rules) -> Drill {
  var drill = Drill { question: builder.plain(rules) }
  for skill in Skill.all { drill.progress.note(skill, true) }
  drill
}

test "a right answer counts once, for just the skills that the day tested" {
  var drill = Drill()
  drill.answer(first_answer)
  drill.answer(first_answer)
  expect results(drill) == [(:short_pauses, [true]), (:wheel, [true])]
  expect (drill.answered, drill.right, drill.log.size, drill.day_number()) == (1, 1, 1, 1)
}

test "a mark that no slip explains is wrong, but blames no skill" {
  var drill = Drill()
  drill.answer(first_answer + 5)
  expect (drill.answered, drill.right, results(drill)) == (1, 0, [])
}

test "a minute in the history, or further off than the longest limit, isn't taken" {
  var drill = Drill()
  drill.answer(each(359, 1081))
  expect drill == Drill()
}

test "a trainee with one bad habit is found out, and cleared of the others" {
  habit = each(Skill.all)
  var drill = Drill(), days_for_habit = 0
  for seed in 0..60 {
    slip = slips.that_matter(drill.question).last_where(slip => slip.skill() == habit)
    if slip is not none { days_for_habit += 1 }
    drill.answer(slip?.mark(drill.question) else drill.question.answer())
    drill.next_day(seed)
  }

  expect Skill.all.filter(skill => drill.progress.record(skill).standing() == :shaky) == [habit]
  expect days_for_habit >= 30
  expect drill.log.map(attempt => Int(attempt.number)) == List.filled_by(50, i => i + 11)
}

test "someone who goes on taking 30 or 35 min for a break stays shaky after Marta's day" {
  set_time_limit(120s)
  var drill = Drill()
  drill.answer(first_short_pause_mark)
  expect_never_cleared(drill, each(30, 35), 30, 100 * each(0..10))
}

type ShortPause = Int where 1 <= it < 40

test "whatever pause she's caught taking for a break, she isn't cleared while she keeps doing it" (
  habit: ShortPause,
  drawn: ShortPause,
  has_shorter_pause: Bool,
  seed: u32,
) {
  set_time_limit(120s)

  // With only loading between the two pauses, crediting either gives her minute.
  var spans: List<Span> = [drive(90)]
  if has_shorter_pause { spans.extend([pause(1), load(5)]) }
  spans.extend([pause(max(habit, drawn)), drive(20)])
  var drill = showing(Drill(), question_of(spans))
  mark_by_habit(edit drill, habit)
  expect_never_cleared(drill, habit, 6, seed)
}

test "the longest pause that she credited is gone by until she's solid, and then afresh" {
  var drill = Drill()
  for (minutes, longest) in [(20, 20), (37, 37), (10, 37)] {
    credit_an_entered_pause(edit drill, minutes)
    expect drill.progress.pause_to_drill == longest
  }

  practice_pauses_rightly(edit drill, 2)
  expect drill.progress.pause_to_drill == 37
  practice_pauses_rightly(edit drill, 1)
  expect drill.progress.pause_to_drill is none
  credit_an_entered_pause(edit drill, 10)
  expect drill.progress.pause_to_drill == 10
}

test "that pause outlasts the logbook and other rules, but not a reset of short pauses" {
  var drill = Drill()
  credit_an_entered_pause(edit drill, 35)
  for _ in 0..attempts_kept { credit_an_entered_pause(edit drill, 10) }
  drill.change_rules(Rules { ..invented, wheel: 270 }, 1)
  expect loaded(save_text(drill)).progress.pause_to_drill == 35
  match each(0..3) {
    0 => drill.change_rules(Rules { ..invented, full_break: 45 }, 1)
    1 => drill.change_rules(Rules { ..invented, split: none }, 1)
    else => drill.start_over(1)
  }

  expect drill.progress.pause_to_drill is none
  credit_an_entered_pause(edit drill, 10)
  expect drill.progress.pause_to_drill == 10
}

test "where no day has room for so long a pause, any day for short pauses is dealt, and counts" {
  var drill = Drill()
  rules = Rules { ..invented, wheel: 60, full_break: 120 }
  drill.change_rules(rules, 1)
  drill = showing(drill, question_of([drive(30), pause(115)], rules: rules))
  mark_by_habit(edit drill, 115)
  drill.change_rules(Rules { ..rules, shift: 115 }, 1)
  expect drill.progress.pause_to_drill == 115
  practice_pauses_rightly(edit drill, 3)
  expect drill.progress.record(:short_pauses).standing() == :solid
}

test "a trainee who is always right ends up solid at everything" {
  var drill = Drill()
  for seed in 0..40 {
    mark_rightly(edit drill)
    drill.next_day(seed)
  }

  expect Skill.all.all(skill => drill.progress.record(skill).standing() == :solid)
}

type Reply = right | late | slip(u8)
type Turn = dealt(Reply) | practiced(Reply) | entered(Reply)

fn mark_for(question: Question, reply: Reply) -> Int {
  traps = slips.that_matter(question)
  match reply {
    :slip(choice) if not traps.is_empty() => traps[choice % traps.size].mark(question)
    :right => question.answer()
    else => question.answer() + 7
  }
}

test "whatever she answers, a skill's standing follows her run on the dealt days that test it" (
  turns: List<Turn>,
  seed: u32,
) {
  set_time_limit(120s)
  var drill = Drill(), runs = Skill.all.map(_ => 0), longest = 0
  var standings = Skill.all.map(_ => skills.Standing.untested)
  for number, turn in turns[..min(turns.size, 30)] {
    :dealt(reply) | :practiced(reply) | :entered(reply) = turn
    match turn {
      :dealt(_) => drill.next_day(seed + number)
      :practiced(_) => drill.practice(:split_breaks, seed + number)
      :entered(_) => drill.enter(form_of(split_log))
    }

    mark = mark_for(drill.question, reply)
    drill.answer(mark)
    if standings[0] != :shaky { longest = 0 }
    pauses = slips.that_matter(drill.question).filter(slip => slip.skill() == :short_pauses)
    is_telling = pauses.any(slip => (slip.pause_length(drill.question) else 0) >= longest)
    for i, skill in Skill.all {
      is_tested = turn is not :entered(_) and skills_tested(drill.question).has(skill)
      if judge(drill.question, mark).blamed()?.skill() == skill {
        (runs[i], standings[i]) = (0, :shaky)
        longest = max(longest, blamed_pause(drill.question, mark) else 0)
      } else if is_tested and mark == drill.question.answer() {
        if skill == :short_pauses and not is_telling { continue }
        runs[i] += 1
        if standings[i] == :untested { standings[i] = :learning }
        if runs[i] == 3 { standings[i] = :solid }
      } else if is_tested {
        runs[i] = 0
      }
    }

    expect Skill.all.map(skill => drill.progress.record(skill).standing()) == standings
  }
}

test "any rules can be put in force, and survive starting over" (rules: Rules, seed: u32) {
  set_time_limit(120s)
  var drill = Drill()
  drill.answer(first_answer)
  drill.change_rules(rules, seed)
  expect loaded(save_text(drill)) == drill
  drill.start_over(seed)
  expect (drill.question.rules, drill.answered, results(drill)) == (rules, 0, [])
}

// On the day of `split_log`, now is minute 377, and wheel time has 162 minutes left.
const split_now = 377
const split_answer = 539

test "right answers on an entered day are scored and logged, and count for no skill" {
  var drill = Drill()
  for _ in 0..3 {
    drill.enter(form_of(split_log))
    drill.answer(split_answer)
  }

  expect (drill.answered, drill.right, results(drill)) == (3, 3, [])
  expect drill.log.map(attempt => attempt.is_entered) == [true, true, true]

  // The same history counts when it's dealt.
  var dealt = showing(Drill(), drill.question)
  dealt.answer(split_answer)
  expect results(dealt) == [(:split_breaks, [true]), (:wheel, [true])]
}

test "a slip on an entered day counts and steers, and getting it right later doesn't undo that" {
  var drill = Drill()
  drill.enter(form_of(split_log))
  drill.answer(split_now)
  drill.next_day(1)
  expect drill.reason == :after_slip(:split_breaks)
  drill.enter(form_of(split_log))
  drill.answer(split_answer)
  expect results(drill) == [(:split_breaks, [false])]
}

test "a day is refused under the rules in force, and nothing changes" {
  var drill = Drill()
  drill.enter(form_of(split_log))
  drill.change_rules(Rules { ..invented, split: none }, 1)
  before = copy drill
  expect drill.enter(form_of(split_log, leg: "1h")) fails :reaches([:wheel], 663)
  expect drill == before
}

test "the entered day is kept through other days and rules, until starting over" {
  var drill = Drill()
  drill.enter(form_of(split_log))
  match each(0..3) {
    0 => drill.next_day(1)
    1 => drill.practice(:shift, 1)
    else => drill.change_rules(Rules { ..invented, wheel: 270 }, 1)
  }

  expect not drill.is_entered() and drill.last_entered == form_of(split_log)
  drill.start_over(1)
  expect drill.last_entered is none
}

test "an answer is only given away on an entered day that hasn't been marked" {
  var drill = Drill()
  if each(false, true) {
    drill.enter(form_of(split_log))
    drill.answer(split_now)
  }

  before = copy drill
  drill.show_answer()
  expect drill == before
}

test "a day whose answer is on show takes no mark until it's entered again" {
  var drill = Drill()
  drill.enter(form_of(split_log))
  drill.show_answer()
  drill.answer(each(split_now, split_answer))
  expect (drill.answered, drill.log.size, results(drill)) == (0, 0, [])
  drill.enter(form_of(split_log))
  drill.answer(split_answer)
  expect drill.right == 1
}

// After a rest of 25 minutes on the first day, now is minute 385, with a whole wheel time left.
const rested_answer = 625

test "a rest changes only the day on show, and getting that right counts for no skill" {
  var drill = Drill()
  drill.answer(each(first_answer, first_short_pause_mark))
  before = copy drill
  expect drill.rest_to_try() == 25
  drill.rest_first()
  expect drill.question.day.spans == before.question.day.spans + [pause(25)]
  expect drill == Drill { ..before, question: drill.question, reason: :entered, attempt: none }
  drill.answer(rested_answer)
  expect (drill.answered, drill.right, results(drill)) == (2, before.right + 1, results(before))
  expect drill.log.map(attempt => attempt.is_entered) == [false, true]
}

test "no rest is taken before the answer, for a leg that fits, after a break or without room" {
  (log, is_on_show) = each(
    ("06:00-07:19 driving", false),
    ("06:00-07:18 driving", true),
    ("06:00-15:00 pause / 15:00-16:00 driving / 16:00-16:40 pause", true),
    ("06:00-15:00 pause / 15:00-17:20 driving", true),
  )
  var drill = Drill()
  drill.enter(form_of(log))
  if is_on_show { drill.show_answer() }
  before = copy drill
  drill.rest_first()
  expect drill == before
}

test "a leg that fits needs no rest, even if her mark would have held it back" {
  var drill = Drill()
  drill.enter(form_of(split_log))
  drill.answer(split_now)
  expect drill.rest_to_try() is none
}
