// What a trainee does to a drill, for the tests that need no page.
import ./drill { Drill }
import ./helpers { form_of }
import ./model
import ./skills { Skill }

// On the first day, now is minute 360, and wheel time has 110 minutes left.
pub const first_answer = 470
pub const first_short_pause_mark = 550

// On the day of `split_log`, now is minute 377, and wheel time has 162 minutes left.
pub const split_now = 377
pub const split_answer = 539

pub fn mark_rightly(edit drill: Drill) { drill.answer(drill.question.answer()) }

// She takes any pause of `habit` minutes or more for a break, and is otherwise right.
pub fn mark_by_habit(edit drill: Drill, habit: Int) {
  day = drill.question.day
  stop = model.first_minute_at_a_limit(drill.question.rules, day.spans, habit: habit)
  drill.answer(max(stop, day.now()))
}

// Every day that's built for her habit catches it, and she's never cleared of it.
pub fn expect_never_cleared(take drill: Drill, habit: Int, days: Int, seed: Int) {
  for day in 0..days {
    expect drill.progress.record(:short_pauses).standing() == :shaky
    if day % 5 == 4 {
      drill.practice(:short_pauses, seed + day)
    } else {
      drill.next_day(seed + day)
    }

    mark_by_habit(edit drill, habit)
    if drill.reason is :after_slip(:short_pauses)
        | :chosen(:short_pauses)
        | :in_turn(:short_pauses) {
      expect drill.attempt?.is_right() == false
    }
  }

  expect drill.progress.record(:short_pauses).standing() == :shaky
}

// She enters a day with one pause of this length, and takes that for a break.
pub fn credit_an_entered_pause(edit drill: Drill, minutes: Int) {
  drill.enter(form_of("06:00-07:00 driving / 07:00-07:{minutes} pause"))
  mark_by_habit(edit drill, minutes)
}

pub fn practice_pauses_rightly(edit drill: Drill, days: Int) {
  for seed in 0..days {
    drill.practice(:short_pauses, seed)
    mark_rightly(edit drill)
  }
}

// The results of each skill that has any.
pub fn results(drill: Drill) -> List<(Skill, List<Bool>)> {
  Skill.all
    .map(skill => (skill, drill.progress.record(skill).results))
    .filter(pair => not pair.1.is_empty())
}
