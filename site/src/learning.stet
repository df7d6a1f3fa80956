// What an answer does to the skills. `after` claims the whole rule. The lemmas below it each name
// one thing that must never happen, and don't lean on how that rule is worded.
import ./attempt { Attempt }
import ./dealer { aim_for, misses_her_pause }
import ./question { Question }
import ./skills { Progress, Record, Skill, gains, loses_run }
import ./verdict { blamed_pause, judge, skills_tested, turns_on_pause }

pub fn after(before: Progress, attempt: Attempt) -> Progress {
  claim every skill: Skill { is_learned(before, result.record(skill), skill, attempt) }

  // While short pauses are shaky, the pause to drill is the longest that she has been blamed for.
  spec longest =
    max(before.pause_to_drill else 0, blamed_pause(attempt.question, attempt.mark) else 0)
  claim if result.record(:short_pauses).standing() == :shaky {
    (result.pause_to_drill else 0) == longest
  }

  var progress = copy before
  blamed = attempt.verdict().blamed()?.skill()
  tested = skills_tested(attempt.question)
  for i, skill in Skill.all {
    // Just the skills that are done have changed.
    invariant every other: Skill {
      if Int(other) < i {
        is_learned(before, progress.record(other), other, attempt)
      } else {
        progress.record(other) == before.record(other)
      }
    }

    invariant if progress.record(:short_pauses).standing() == :shaky {
      progress.pause_to_drill == before.pause_to_drill
    }

    if blamed == skill {
      progress.note(skill, false)
    } else if tested.has(skill) and not attempt.is_entered {
      if not attempt.is_right() {
        progress.end_run(skill)
      } else if counts_in_favor(attempt.question, skill, before) {
        progress.note(skill, true)
      }
    }
  }

  if blamed_pause(attempt.question, attempt.mark) is some(minutes) { progress.note_pause(minutes) }
  progress
}

// Whether a day that tests this skill asks enough of her for a right answer to count.
fn counts_in_favor(question: Question, skill: Skill, progress: Progress) -> Bool {
  match aim_for(question.rules, progress, skill) {
    :any_slip(_) => true
    :pause_of(minutes) => turns_on_pause(question, minutes)
  }
}

// A wrong answer counts against a skill only if that alone explains it. Otherwise, an entered day
// changes nothing. A dealt one ends the run of each skill that it tested if it's got wrong, and
// else counts for it, unless its pauses are too short to catch her habit.
spec fn is_learned(progress: Progress, now: Record, skill: Skill, attempt: Attempt) -> Bool {
  (was, question) = (progress.record(skill), attempt.question)
  if judge(question, attempt.mark).blamed()?.skill() == skill { return gains(was, now, false) }
  if attempt.is_entered or not skills_tested(question).has(skill) { return now == was }
  if attempt.mark != question.answer() { return loses_run(was, now) }
  if skill == :short_pauses and misses_her_pause(question, progress) { return now == was }
  gains(was, now, true)
}

// Whatever the verdicts say, a wrong answer changes one skill's results or standing at most, and
// never for the better.
pub proof fn a_wrong_answer_marks_down_one_skill_at_most(before: Progress, attempt: Attempt) {
  require attempt.mark != attempt.question.answer()
  claim if after(before, attempt) returns now {
    every skill: Skill {
      if not shows_the_same(before.record(skill), now.record(skill)) {
        now.record(skill).standing() == :shaky and every other: Skill {
          other == skill or shows_the_same(before.record(other), now.record(other))
        }
      }
    }
  }
}

// That's on a dealt day, for each skill that the day tests and that isn't solid already.
pub proof fn no_run_outlasts_a_wrong_answer(before: Progress, attempt: Attempt) {
  require attempt.mark != attempt.question.answer() and not attempt.is_entered
  claim if after(before, attempt) returns now {
    every skill in skills_tested(attempt.question) {
      now.record(skill).run.length == 0 or before.record(skill).standing() == :solid
    }
  }
}

// A run only grows by a right answer on a dealt day that tests its skill, and by one. A skill only
// turns solid as that makes three.
pub proof fn solid_takes_three_in_a_row(before: Progress, attempt: Attempt, skill: Skill) {
  spec was = before.record(skill)
  claim if after(before, attempt).record(skill) returns now
      and (now.run.length > was.run.length
        or (now.standing() == :solid and was.standing() != :solid)) {
    attempt.mark == attempt.question.answer()
      and not attempt.is_entered
      and skills_tested(attempt.question).has(skill)
      and now.run.length == was.run.length + 1
      and (now.standing() == :solid) == (now.run.length >= 3)
  }
}

// She makes no headway at short pauses on a day that her habit would have got right.
pub proof fn her_habit_earns_nothing(before: Progress, attempt: Attempt) {
  require misses_her_pause(attempt.question, before)
  claim if after(before, attempt).record(:short_pauses) returns now {
    now.standing() == :shaky and now.run.length <= before.record(:short_pauses).run.length
  }
}

// It never makes a skill shaky, or costs one its standing as solid.
pub proof fn a_right_answer_costs_nothing(before: Progress, attempt: Attempt, skill: Skill) {
  spec was = before.record(skill)

  require attempt.mark == attempt.question.answer()

  claim if after(before, attempt).record(skill) returns now {
    (now.standing() != :shaky or was.standing() == :shaky)
      and (now.standing() == :solid or was.standing() != :solid)
  }
}

// A record that changes has just gained a slip.
pub proof fn no_entered_day_improves_a_skill(before: Progress, attempt: Attempt, skill: Skill) {
  require attempt.is_entered
  claim if after(before, attempt).record(skill) returns now {
    now == before.record(skill) or (now.run.length == 0 and now.standing() == :shaky)
  }
}

spec fn shows_the_same(was: Record, now: Record) -> Bool {
  now.results == was.results and now.standing() == was.standing()
}
